// The drawing of a mushroom. mushroom.css colors it, and puts the cap on the stem.
import ../../share/species { Build, Species }
import ../../src/board { Exhibit }

// The Stout Rubydome, which stands for any mushroom.
pub const mascot = 17

pub type Look = whole | pale | blue

pub fn look_of(exhibit: Exhibit) -> Look {
  if exhibit.blue_in is not none { return :blue }
  if exhibit.slice is none { :whole } else { :pale }
}

// A cap's origin is the top of its stem.
table cap_outline(kind: Species) -> Literal {
  :foxcap    => "M-36 2C-26-8-12-22-3-34Q0-37 3-34C12-22 26-8 36 2Q0 10-36 2Z"
  :plumbell  => "M-31 5C-22-2-27-34 0-34S22-2 31 5Q0 11-31 5Z"
  :mossgill  => "M-41 2C-36-16-14-21-7-22Q0-29 7-22C14-21 36-16 41 2Q0 8-41 2Z"
  :honeyhorn => "M-37-25Q-18-34 0-26Q18-34 37-25C28-12 17-8 12 6H-12C-17-8-28-12-37-25Z"
  :rubydome  => "M-37 1C-37-40 37-40 37 1Q0 11-37 1Z"
  :sootpuff  => "M-22 4C-42 0-38-22-22-22C-18-38 18-38 22-22C38-22 42 0 22 4Q0 9-22 4Z"
}

table stem_outline(build: Build) -> Literal {
  :tall    => "M44 38C45 58 43 76 40 88Q50 96 60 88C57 76 55 58 56 38Z"
  :stout   => "M39 54C36 68 29 78 33 88Q50 97 67 88C71 78 64 68 61 54Z"
  :crooked => "M49 44C38 58 34 72 38 89Q48 96 57 88C50 74 53 62 63 48Z"
  :little  => "M45 66C45 76 42 82 42 89Q50 95 58 89C58 82 55 76 55 66Z"
}

// The words beside it say all that it shows, so screen readers skip it.
pub view Mushroom(number: Int, look: Look) {
  kind = species.of(number)
  build = species.build_of(number)

  <svg
    class="mushroom {kind.name} {build.name} {look.name}"
    viewBox="0 0 100 100"
    aria-hidden="true"
  >
    <ellipse class="ground" cx="50" cy="92" rx="30" ry="5"/>
    <path class="stem" d={stem_outline(build)}/>
    <g class="top">
      <path class="cap" d={cap_outline(kind)}/>
      if look is :whole {
        <circle cx="-12" cy="-9" r="3.5"/>
        <circle cx="2" cy="-17" r="3"/>
        <circle cx="13" cy="-8" r="2.5"/>
      } else {
        <path
          class="gills"
          d="M0 2V-14M-5 2Q-6-7-11-12M5 2Q6-7 11-12M-9 2Q-12-3-16-6M9 2Q12-3 16-6"
        />
      }
    </g>
    <path class="grass" d="M27 92l-4-9M30 92l1-12M71 92l1-8M74 92l5-10"/>
  </svg>
}
