// A drawing of a station, with a dish, a mast and a windsock if it has the use of them.
import ../rules/connection { Connection }

pub view Homestead(connection: Connection, is_picked: Bool, has_windmill: Bool) {
  <svg viewBox="0 0 180 132" aria-hidden="true" class.picked={is_picked}>
    if connection.has_satellite() { <Dish is_live={is_picked}/> }
    if connection.has_radio() { <Mast is_live={is_picked}/> }
    if connection.mail_day is not none {
      <Airstrip is_live={is_picked} is_flooded={connection.airstrip_opens > 1}/>
    }
    if has_windmill { <Windmill/> } else { <GumTree/> }
    <House/>
  </svg>
}

view House() {
  <path class="wall" d="M66 108h48v24H66z"/>
  <path class="roof" d="M76 93h28l11 12 10 6H55l10-6z"/>
  <path class="solid" d="M86 115h8v17h-8zM99 88h4v7h-4z"/>
  <path class="line" d="M58 111v21M122 111v21"/>
  <path class="window" d="M71 115h10v8H71zM99 115h10v8H99z"/>
}

view Windmill() {
  <path class="line" d="M38 132l5-44 5 44M39 122l8-8M40 110l6-6M43 86h13"/>
  <path class="solid" d="M53 86l7-5v10z"/>
  <circle class="blades" cx="43" cy="86" r="7"/>
}

view GumTree() {
  <path class="line thick" d="M44 132c1-12-1-20-6-30M44 120c3-8 6-12 8-21"/>
  <ellipse class="leaves" cx="37" cy="98" rx="11" ry="7"/>
  <ellipse class="leaves" cx="52" cy="93" rx="12" ry="8"/>
}

view Dish(is_live: Bool) {
  <g class="dish">
    if is_live {
      <path class="beam" d="M21 110L43 28"/>
      <g transform="translate(45 19) rotate(15)">
        <path class="panel" d="M-19-4h12v8h-12zM7-4h12v8H7z"/>
        <path class="wall" d="M-4-5h8v11h-8z"/>
        <path class="line" d="M-7 0h3M4 0h3"/>
      </g>
    }
    <path class="line" d="M17 132v-9M18 118l2-7"/>
    <path class="wall" d="M8 114a10 9 20 0 0 21 6z"/>
  </g>
}

view Mast(is_live: Bool) {
  <g class="mast">
    <path class="line" d="M136 132V72M130 80h12M132 86h8"/>
    <path class="line thin" d="M128 132l8-40 8 40"/>
    if is_live {
      <path class="wave" d="M130 64a8 8 0 0 0 0 12M142 64a8 8 0 0 1 0 12"/>
      <path class="wave outer" d="M125 59a15 15 0 0 0 0 22M147 59a15 15 0 0 1 0 22"/>
    }
  </g>
}

view Airstrip(is_live: Bool, is_flooded: Bool) {
  <g class="airstrip">
    <path class="line" d="M158 132v-27"/>
    <path class="sock" d="M158 104l16 4v4l-16-1z"/>
    if is_flooded { <path class="flood" d="M144 132v-4q4-4 9 0t9 0 9 0 9 0v4z"/> }
    if is_live {
      <g class="aircraft">
        <path class="solid" d="M100 27h4l6 7h12l4-3h6l4 3 6 1q3 3 0 5l-16 1-24-4z"/>
        <path class="line thick" d="M119 30h16"/>
        <path class="line thin" d="M145 32v11M132 41v4"/>
        <circle class="solid" cx="132" cy="46" r="2"/>
      </g>
    }
  </g>
}
