// A youngster in its nest. Its eyelids, ears and quilt all follow its drowsiness.
import ./cast { Who, full_drowsiness }
import ./words
import ./youngster { Youngster }

pub view Portrait(youngster: Youngster) {
  live doze = F64(youngster.drowsiness) / F64(full_drowsiness)

  <svg
    viewBox="0 0 160 176"
    aria-hidden="true"
    class="portrait who-{youngster.who.name} is-{words.mood(youngster).name}"
    class.is-sleeping={youngster.is_asleep()}
    style.--doze={@doze}
    style.--place={Int(youngster.who)}
  >
    <ellipse class="hollow" cx="80" cy="143" rx="72" ry="17"/>
    <path class="tail" d="M112 146C146 144 154 116 142 102C136 95 128 100 131 108"/>
    <g class="creature">
      <ellipse class="fur" cx="80" cy="128" rx="42" ry="36"/>
      <ellipse class="pale" cx="80" cy="134" rx="27" ry="27"/>
      <Head youngster={youngster} doze={@doze}/>
      <Quilt/>
    </g>
    <Nest/>
  </svg>
}

view Head(youngster: Youngster, doze: F64) {
  <g class="head">
    <g class="ear left">
      <circle class="fur" cx="43" cy="47" r="21"/><circle class="pink" cx="44" cy="49" r="13"/>
    </g>
    <g class="ear right">
      <circle class="fur" cx="117" cy="47" r="21"/><circle class="pink" cx="116" cy="49" r="13"/>
    </g>
    <path
      class="fur"
      d="M80 42C108 42 126 62 127 84C128 106 104 116 80 116C56 116 32 106 33 84C34 62 52 42 80 42Z"
    />
    <ellipse class="pale" cx="80" cy="99" rx="23" ry="15"/>
    <ellipse class="cheek" cx="48" cy="94" rx="8" ry="5"/>
    <ellipse class="cheek" cx="112" cy="94" rx="8" ry="5"/>
    for x in [60, 100] {
      <Eye x={x} doze={doze} is_shut={youngster.is_asleep() or youngster.hum is not none}/>
    }
    <path class="whiskers" d="M56 98L27 95M56 102L30 108M104 98L133 95M104 102L130 108"/>
    <path class="nose" d="M75 90Q80 87 85 90Q84 96 80 96Q76 96 75 90Z"/>
    if youngster.hum is not none {
      <ellipse class="open-mouth" cx="80" cy="104" rx="4" ry="5"/>
    } else if youngster.is_fidgeting() {
      <path class="line" d="M73 104q3.5-3 7 0t7 0"/>
    } else {
      <path class="line" d="M72 100q4 5 8 0q4 5 8 0"/>
    }
    <Hat who={youngster.who}/>
  </g>
}

view Eye(x: Int, doze: F64, is_shut: Bool) {
  <g transform="translate({x} 79)">
    if is_shut {
      <path class="line shut" d="M-8 0Q0 8 8 0"/>
    } else {
      top = doze * 13.0 - 13.0
      <g class="eye">
        <g transform="rotate({if x < 80 { -14.0 * doze } else { 14.0 * doze }})">
          <path fill="#2a1a1c" d="M-8 1C-8 {top} 8 {top} 8 1C8 10.5 -8 10.5 -8 1Z"/>
        </g>
        <circle fill="#fff" cx="2.5" cy={doze * 7.0 - 3.5} r={2.8 - doze * 1.7}/>
        <circle fill="#fff" cx="-2.5" cy="4" r="1.2" opacity={1.0 - doze}/>
      </g>
    }
  </g>
}

view Hat(who: Who) {
  match who {
    :moss => <g>
      <path fill="#6f9a58" d="M56 51q-3-11 8-11q3-9 13-5q8-6 14 2q12-1 12 13q-23-7-47 1Z"/>
      <path fill="#f6e7cf" d="M83 27h6l1 13h-8Z"/>
      <path fill="#d9604f" d="M73 29q2-14 13-14t13 14Z"/>
      <path class="spots" d="M81 23h0M89 20h0M93 25h0"/>
    </g>
    :pip => <g>
      <path fill="#74492c" d="M55 51Q56 28 78 27l1-9q4-2 6 1l-2 8Q104 29 105 51Q80 43 55 51Z"/>
      <path class="etching" d="M62 42q18-7 36 0M68 34q12-4 24 0"/>
    </g>
    :clover => <g>
      <path fill="#67a65e" d="M92 44c-20 4-20-16-6-11c-6-16 16-17 12-2c15-7 17 14-6 13Z"/>
      <circle fill="#f09ab8" cx="93" cy="42" r="5"/>
    </g>
    :thimble => <g transform="rotate(-9 80 46)">
      <path fill="#d5dce6" d="M66 45l3-21q11-11 22 0l3 21Z"/>
      <rect fill="#98a5b8" x="63" y="42" width="34" height="6" rx="3"/>
      <path class="dimples" d="M75 27h0M85 27h0M80 31h0M74 35h0M86 35h0"/>
    </g>
    :bramble => <g>
      <path class="fur" d="M62 48l-2-16l11 8l4-17l8 15l9-12l2 20Z"/>
      <path fill="#67a65e" d="M97 47q-2-15 13-17q2 14-13 17Z"/>
      <path class="berry" d="M96 47h0M103 46h0M99 53h0M105 52h0"/>
    </g>
    :wren => <g>
      <path fill="#e8c45a" d="M52 55Q60 26 88 23Q116 22 128 42Q112 34 103 38L108 55Q80 42 52 55Z"/>
      <path class="brim" d="M53 55Q80 42 107 55"/>
      <circle fill="#fff6e6" cx="129" cy="44" r="6"/>
    </g>
  }
}

// The quilt is a leaf, which is pulled up as its owner settles.
view Quilt() {
  <g class="quilt">
    <path class="leaf" d="M27 146Q30 112 56 113Q80 118 104 111Q130 110 134 146Q80 156 27 146Z"/>
    <path
      class="veins"
      d="M32 134Q80 136 129 127M55 134l9-13M78 133l10-12M101 131l9-12M55 134l11 10M78 133l12 11M101 131l11 10"
    />
    <ellipse class="paw" cx="62" cy="116" rx="7" ry="5"/>
    <ellipse class="paw" cx="98" cy="114" rx="7" ry="5"/>
  </g>
}

view Nest() {
  <path fill="#8d6232" d="M7 141Q80 160 153 141Q150 176 80 176Q10 176 7 141Z"/>
  <path class="straw dark" d="M14 156Q60 174 120 164M60 171Q115 173 146 155M22 151Q50 163 90 161"/>
  <path
    class="straw"
    d="M3 138Q40 156 96 153M62 155Q120 155 157 137M12 149Q36 165 72 166M84 166Q126 164 152 147"
  />
}
