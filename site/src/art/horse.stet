// A circus horse that trots on the spot. It faces right, and stands on y = 190 around x = 115.
import ../rules/pattern { Pattern }
import ./coats { coat_class }

const body = """
  M62 84C80 84 92 94 112 88C120 58 136 32 164 30C174 30 180 38 184 47L199 72C203 80 195 88 187 84
  C182 79 178 75 170 73C165 71 162 67 160 63C156 76 160 90 161 104C162 122 152 136 136 138
  C116 143 96 140 80 133C60 140 36 130 36 108C36 94 46 84 62 84Z
  """
const mane = """
  M168 30C156 17 138 21 133 31C121 31 114 42 116 51C105 55 102 66 106 73C97 79 97 89 103 94
  C116 94 121 84 122 78C130 74 132 64 132 60C141 56 143 48 144 44C153 43 160 38 168 30Z
  """
const tail = """
  M46 92C32 72 8 78 8 104C8 120 8 130-2 140C8 144 15 140 18 135C18 143 16 148 13 153
  C32 146 32 124 31 112C31 104 35 100 41 101Z
  """

pub view Horse(coat: Pattern?) {
  <g class="horse coat-{coat_class(coat)}">
    <path class="hair tail" d={tail}/>
    <g class="far" transform="translate(9 -2)"><HindLeg/></g>
    <g class="far" transform="translate(-9 -2)"><ForeLeg/></g>
    <HindLeg/>
    <ForeLeg/>
    <path d={body}/>
    <path class="hair" d={mane}/>
    <Head/>
  </g>
}

view HindLeg() {
  <g class="leg hind">
    <g class="shin">
      <path class="sock" d="M43 153 45 182H55L53 153Z"/>
      <path class="hoof" d="M44 181H56L60 190H44Z"/>
    </g>
    <path d="M41 110C41 124 49 134 47 143L42 154C42 162 52 163 55 157C60 146 82 138 82 114Z"/>
  </g>
}

view ForeLeg() {
  <g class="leg fore">
    <g class="shin">
      <path class="sock" d="M137 156 138 182H148L147 156Z"/>
      <path class="hoof" d="M137 181H149L153 190H137Z"/>
    </g>
    <path d="M128 118C129 136 135 146 136 158C137 165 147 165 148 158C149 146 154 134 154 118Z"/>
  </g>
}

view Head() {
  <path
    class="plume"
    d="M171 30C170 16 164 8 150 8C146 6 144 2 146-2C149-1 151-2 151-7C170-16 188 4 175 31Z"
  />
  <path class="sock" d="M190 57 199 72C203 80 195 88 187 84C183 80 180 77 175 74Z"/>
  <path class="sock" d="M157 36C153 28 154 21 157 15C163 20 167 27 166 35"/>
  <path class="bridle" d="M190 58 176 74M182 66 164 42 177 36"/>
  <circle class="brass" cx="164" cy="42" r="3.2"/>
  <circle class="sock" cx="178" cy="49" r="4.2" stroke-width="1.2"/>
  <circle class="hoof" cx="179" cy="49" r="1.3"/>
  <circle class="hoof" cx="194" cy="74" r="0.6"/>
  <path class="collar" d="M118 84C126 102 144 110 161 106"/>
  <circle class="brass" cx="146" cy="111" r="4"/>
}
