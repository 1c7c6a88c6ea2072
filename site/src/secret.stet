// Something that the player has to work out. It can't be read, printed or compared without `open`,
// and the claim at the top of app.stet lists the only ways in which the page may get to that.

// A seal has no `==`, and so neither has anything that holds one. Only a claim can compare those.
sealed Seal

pub type Secret<T> { value: T, seal: Seal<()> }

pub fn Secret.new(take value: T) -> Secret<T> { Secret<T> { value, seal: Seal(()) } }

pub fn Secret.open(self) -> read T { @value }
