// A fashion sketch of a look. It's in pencil until the look is cast, and then gets its color.
import ../rules/wardrobe { Color, Shape }

pub table Finish | label: Str {
  cast           | "Cast"
  penciled       | "Penciled in"
  open           | "No wearer"
}

const arms = "M34 46Q28 68 27 88Q27 108 29 130M66 46Q76 64 79 82Q72 94 62 105"

const sleeves =
  "M33 41Q24 60 22 88L24 119H32L33 88L39 60ZM67 41Q80 58 84 83L69 104L64 98L73 82L62 60Z"

const legs = "M38 112Q39 150 43 180Q42 200 48 240H51Q51 205 50 180L52 118ZM50 118Q52 152 55 180Q57 206 61 238H64Q65 200 62 179Q65 146 63 112Z"
const shoes = "M47.5 239h4l1 13h-7zM60.5 237h4l4.5 13h-7z"

table outline(shape: Shape) -> Str {
  :column   => "M40 40L38 58Q39 74 42 88Q35 104 36 122Q39 180 37 238Q52 243 67 237Q61 180 65 120Q66 103 58 88Q62 74 62 58L60 40Q57 55 50 61Q43 55 40 40Z"
  :gown     => "M37 54Q44 48 50 56Q56 48 63 54Q61 74 57 88Q84 120 96 240Q74 253 50 249Q26 253 4 240Q16 120 43 88Q39 74 37 54Z"
  :dress    => "M43 37L32 42L28 58L37 61L42 88Q28 124 19 176Q35 186 50 181Q66 186 82 174Q72 124 58 88L63 61L73 56L68 42L57 37Q50 47 43 37Z"
  :suit     => "M44 36L31 41L40 87L33 121L36 122L39 236H51L51 136L56 234H69L65 122L68 120L60 87L69 41L56 36L50 62Z"
  :jumpsuit => "M46 34Q42 48 37 56L42 88Q34 104 35 124L29 241H50L51 134L56 240H78L66 122Q66 103 58 88L63 56Q58 48 54 34Z"
  :coat     => "M43 32L41 38L30 43L38 88Q28 140 25 200Q50 208 77 198Q72 140 62 88L70 43L59 38L57 32L50 50Z"
  :cape     => "M44 31L43 38Q31 40 28 50Q16 90 9 140Q22 149 36 150L39 192H64L65 150Q80 148 93 138Q84 88 72 50Q69 40 57 38L56 31Q50 34 44 31Z"
}

table seams(shape: Shape) -> Str {
  :column   => "M40 72Q50 68 61 72M42 90Q50 112 63 120M39 104Q46 126 62 136M56 180L57 240"
  :gown     => "M43 88L50 94L57 88M44 58L47 90M56 58L53 90M45 96Q29 160 24 246M49 100Q45 170 44 248M53 98Q63 170 63 249M57 96Q76 160 81 245"
  :dress    => "M42 87H58M41 92H59M44 96L33 180M49 96L46 181M53 96L58 181M57 96L71 179"
  :suit     => "M44 36L39 52L44 55L42 59L51 88L58 59L56 55L61 52L56 36M51 88V104L45 123L36 122M51 104L56 122L65 122M38 106H44M57 106H63M44 130L45 232M58 130L62 230"
  :jumpsuit => "M42 86H58M40 93H60M50 40V64M44 96L40 238M57 96L66 238M51 94V134"
  :coat     => "M41 38L37 54L43 56L41 62L55 87M59 38L63 54L57 56L59 62L51 78M38 87H62M37 93H63M55 93L57 203M53 93L47 126M34 122L42 126M68 121L61 125"
  :cape     => "M43 38Q50 42 57 38M50 41V152M36 150Q50 154 65 150M35 56Q26 100 23 146M65 56Q76 100 79 145M39 92L38 116M62 92L63 116"
}

pub view Sketch(shape: Shape, color: Color, finish: Finish = :cast) {
  <svg
    class="sketch {finish.name} dyed-{color.name}"
    viewBox="0 0 100 256"
    aria-hidden="true"
    style.color={color.css}
  >
    <path class="skin" d={legs}/>
    <path class="shoes" d={shoes}/>
    <path class="arm-line" d={arms}/>
    <path class="skin" d="M47 24V36L34 42Q31 45 34 50L42 88H58L66 50Q69 45 66 42L53 36V24Z"/>
    <path class="arm" d={arms}/>
    <ellipse class="skin" cx="50" cy="19" rx="6.5" ry="9"/>
    <path
      class="hair"
      d="M43 20Q41 10 47 8Q45 2 51 2Q56 3 54 8Q59 11 57 20Q55 14 49 13Q45 15 43 20Z"
    />
    if shape is :suit | :coat { <path class="cloth" d={sleeves}/> }
    <path class="cloth" d={outline(shape)}/>
    <path class="seams" d={seams(shape)}/>
  </svg>
}
