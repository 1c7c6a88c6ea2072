// Drawings of shells and crabs. Each faces right, and stands on the origin.
import ./cast { Character }
import ./shell { Opening, Shape }

table opening_radius(opening: Opening) -> Int {
  :slit  => 4
  :oval  => 11
  :round => 20
}

pub fn shell_scale(shape: Shape) -> F64 { 0.36 + 0.07 * F64(shape.size) }

// Weight shows as color and armor: light is pale and speckled, and heavy is dark and spiked.
pub view ShellArt(shape: Shape) {
  live radius = opening_radius(shape.opening)

  <g class="shell-art weight-{shape.weight.name}" transform="scale({shell_scale(shape)})">
    <g transform="translate(0 -37) rotate(28)">
      if shape.weight == :heavy {
        <path
          class="whorl"
          d="M-47-20l-3-17 14 9zM-24-28l-3-22 19 13zM-3-35l7-20 12 21zM20-31l17-13-3 23z"
        />
      }
      <path class="whorl" d="M-68-7L-88 0l20 7z"/>
      <ellipse class="whorl" cx="-66" rx="7" ry="10"/>
      <ellipse class="whorl" cx="-54" rx="11" ry="18"/>
      <ellipse class="whorl" cx="-35" rx="16" ry="28"/>
      <path class="whorl" d="M-36 0C-36-46 22-46 40-16Q48-2 58 6Q44 12 36 22C14 46-36 44-36 0z"/>
      if shape.weight == :light {
        <path
          class="speckles"
          d="M-22-12h0M-26 6h0M-12-24h0M-16 20h0M-10-2h0M4-28h0M-43-8h0M-43 9h0"
        />
      } else {
        <path class="bands" d="M-13-29Q-35 0-15 28M2-31Q-20 0-3 30M-40-19Q-49 0-40 19"/>
      }
      <g transform="translate(17 2) rotate(-20)">
        <ellipse class="lip" rx={@radius + 4} ry="24"/>
        <ellipse class="mouth" rx={@radius} ry="20"/>
      </g>
    </g>
  </g>
}

// Every crab is drawn at one size, since its real size is for the player to find out.
pub view CrabArt(who: Character) {
  <g class="crab-art" transform="translate(7 0)" style.color={who.color}>
    <g class="legs">
      <path class="outline" d="M14-13q-11 1-13 13M21-11q-7 3-7 12M29-11q3 4 0 12"/>
      <path d="M14-13q-11 1-13 13M21-11q-7 3-7 12M29-11q3 4 0 12"/>
    </g>
    <path class="feelers" d="M33-26q12-8 15-24M35-24q15-3 24-15"/>
    <path class="outline" d="M20-26l-2-15M29-26l3-13"/>
    <path class="stalks" d="M20-26l-2-15M29-26l3-13"/>
    <ellipse class="body" cx="24" cy="-19" rx="16" ry="12"/>
    <path class="smile" d="M23-20q5 5 10-1"/>
    <path class="body claw" d="M36-12c0-13 18-17 25-6l-11 5 11 4c-5 10-25 9-25-3z"/>
    <g class="eyes">
      <circle class="eye" cx="18" cy="-44" r="6"/>
      <circle class="eye" cx="32" cy="-42" r="6"/>
      <circle cx="20" cy="-44" r="2.6"/>
      <circle cx="34" cy="-42" r="2.6"/>
    </g>
  </g>
}

pub view ShellIcon(shape: Shape) {
  <svg class="shell-icon" viewBox="-84 -92 144 98" aria-hidden="true">
    <ShellArt shape={shape}/>
  </svg>
}

pub view Portrait(who: Character, home: Shape) {
  // The frame is cropped to the shell, so that a crab in a small one isn't lost in it.
  live width = 72.0 + 86.0 * shell_scale(home)
  live height = @width * 0.62

  <svg
    class="portrait"
    viewBox="{72.0 - @width} {5.0 - @height} {@width} {@height}"
    aria-hidden="true"
  >
    <ShellArt shape={home}/>
    <CrabArt who={who}/>
  </svg>
}
