// Something that the player has to work out. It can't be read or printed without `open`, and the
// claim at the top of app.stet lists the only ways in which the page may get to that.

pub type Secret<T> { value: T }

pub fn Secret.new(take value: T) -> Secret<T> { Secret<T> { value } }

pub fn Secret.open(self) -> read T { @value }
