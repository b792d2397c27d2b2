// Her progress, drawn as an airship with a part for each skill.
import ../rules/progress { Progress }
import ../rules/syllabus { Skill }

// The parts are in the order that they are drawn. `x` and `y` are where each one's number goes.
table Part | skill: Skill | x: Int | y: Int {
  rigging  | :allowance   | 462    | 218
  fins     | :taxable     | 88     | 62
  pennant  | :expenses    | 390    | 26
  parasol  | :holidays    | 206    | 26
  lifeboat | :sick_days   | 562    | 214
  bow      | :hours       | 496    | 104
  fore     | :raises      | 378    | 92
  aft      | :overtime    | 258    | 92
  stern    | :pension     | 160    | 106
  engine   | :bands       | 204    | 242
  gondola  | :sundays     | 436    | 258
}

table outline(part: Part) -> Literal {
  :rigging  => "M270 194 300 226 324 196 356 226 388 195 412 226 450 188"
  :fins     => "M168 78 106 36H60L82 125 60 214H106L168 172Z"
  :pennant  => "M366 54V14L308 24 366 35"
  :parasol  => "M222 36Q250 0 278 36ZM248 36V62H252V36"
  :lifeboat => "M496 170V204M530 156V204M482 204H546Q538 224 522 224H502Q486 222 482 204Z"
  :bow      => "M430 59C510 70 565 95 565 125S510 180 430 191Q450 125 430 59Z"
  :fore     => "M310 54Q375 52 430 59Q450 125 430 191Q375 198 310 196Q330 125 310 54Z"
  :aft      => "M190 70Q250 55 310 54Q330 125 310 196Q250 195 190 180Q206 125 190 70Z"
  :stern    => "M70 125Q120 88 190 70Q206 125 190 180Q120 162 70 125Z"
  :engine   => "M296 232H256Q240 234 234 241Q240 248 256 250H300Z"
  :gondola  => "M286 226H426Q420 258 390 260H314Q292 258 286 226Z"
}

table detail(part: Part) -> Literal {
  :fins                => "M78 36 96 108M78 214 96 142"
  :bow                 => "M437 88Q530 96 565 125Q530 154 437 162M440 125H565"
  :fore                => "M317 85Q380 84 437 88M320 125H440M317 165Q380 166 437 162"
  :aft                 => "M196 94Q255 86 317 85M198 125H320M196 156Q255 164 317 165"
  :stern               => "M196 94Q125 104 70 125Q125 146 196 156M70 125H198"
  :engine              => "M262 232V250M272 232V250"
  :gondola             => "M310 235h16v12h-16zM336 235h16v12h-16zM362 235h16v12h-16zM388 235h24l-8 12h-16z"
  :parasol             => "M239 36Q242 24 250 18Q258 24 261 36"
  :lifeboat            => "M511 208h4v4h4v4h-4v4h-4v-4h-4v-4h4z"
  :rigging or :pennant => ""
}

pub view Airship(progress: Progress, has_numbers: Bool = false) {
  <svg
    viewBox="40 0 550 280"
    aria-hidden="true"
    class.flying={progress.is_complete()}
    class.tiny={not has_numbers}
  >
    for part in Part.all {
      <g class="part {part.name} marks-{progress.standing(part.skill).marks}">
        <path class="outline" d={outline(part)}/>
        <path class="detail" d={detail(part)}/>
        if part == :engine {
          <ellipse class="outline propeller" cx="231" cy="241" rx="4" ry="26"/>
        }
      </g>
    }
    for part in Part.all if has_numbers {
      <g class="callout" transform="translate({part.x} {part.y})">
        <circle r="9"/>
        <text y="4">"{Int(part.skill) + 1}"</text>
      </g>
    }
  </svg>
}

expect Skill.all.all(skill => Part.all.count(part => part.skill == skill) == 1)
