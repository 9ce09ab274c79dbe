// A cut through the street and the front yard, with each half of the pipe in its condition's color.
import ../../share/pipe { Condition, Half, Pipe }

pub view PipeDrawing(pipe: Pipe) {
  <svg
    class="drawing"
    viewBox="0 0 900 250"
    role="img"
    aria-label="Street half: {pipe.street.label}. Private half: {pipe.private.label}."
  >
    <rect class="soil" y="120" width="900" height="130"/>
    <rect class="road" y="114" width="380" height="12"/>
    <rect class="sidewalk" x="380" y="108" width="90" height="18"/>
    <rect class="lawn" x="470" y="110" width="430" height="16"/>
    <Tree/>
    <House/>
    <path class="boundary" d="M450 30V104"/>
    <text class="caption" x="438" y="44" text-anchor="end">"Street"</text>
    <text class="caption" x="462" y="44">"Private"</text>

    <Length half={:street} condition={pipe.street} from={104} to={436}/>
    <Length half={:private} condition={pipe.private} from={464} to={760}/>
    <circle class="main" cx="76" cy="184" r="29"/>
    <path class="valve" d="M450 108V184M436 172V196L464 172V196Z"/>
    <rect class="meter" x="758" y="170" width="30" height="28" rx="6"/>
  </svg>
}

view Length(half: Half, condition: Condition, from: Int, to: Int) {
  <g class="length {half.name} is-{condition.name}">
    <rect x="{from}" y="175" width="{to - from}" height="18" rx="3"/>
    <text x="{(from + to) / 2}" y="226" text-anchor="middle">{condition.label}</text>
  </g>
}

view House() {
  <g class="house">
    <rect class="cellar" x="720" y="120" width="140" height="92"/>
    <path d="M720 120V58H860V120Z"/>
    <path class="roof" d="M706 60L790 10L874 60Z"/>
    <rect class="opening" x="742" y="76" width="26" height="44"/>
    <rect class="opening" x="800" y="76" width="38" height="26"/>
  </g>
}

view Tree() {
  <g class="tree">
    <path d="M620 110V70"/>
    <circle cx="620" cy="56" r="28"/>
  </g>
}
