// A printing block for each word. Each is cut in a square of 100, and stands on the line y = 92.
import ../rules/words { Word }
import ./marks { Mark, disc, oval, petals, spikes }

pub fn motif(word: Word) -> List<Mark> {
  match word {
    :boat => [
      :band(:bark, 3, "M52 70V6"),
      :shape(:cream, "M57 8Q88 30 88 60H57Z"),
      :shape(:gold, "M47 20Q26 36 20 60H47Z"),
      :shape(:madder, disc(69, 45, 7)),
      :shape(:madder, "M3 60Q50 76 97 60Q88 90 68 90H32Q12 90 3 60Z"),
      :dots(:cream, "M20 75Q50 84 82 75"),
    ]
    :goat => [
      :band(:cream, 5, "M24 64L20 90M35 66V90M56 66V90M66 62L70 90M17 46L9 34"),
      :band(:ochre, 5, "M74 20Q68 0 52 10"),
      :shape(:cream, "M84 40L86 56L76 44Z"),
      :shape(
        :cream,
        "M14 54Q14 40 32 40H56L66 22Q74 14 82 21L96 36Q92 46 77 42Q76 72 58 72H30Q14 72 14 54Z",
      ),
      :shape(:bark, "M68 25Q56 20 50 30Q62 34 68 25Z"),
      :shape(:madder, "M28 40H54V56Q41 68 28 56Z"),
      :dots(:gold, "M34 51H50"),
      :patch(:ink, disc(80, 29, 2.6)),
    ]
    :coat => [
      :shape(:madder, "M38 12L20 20L3 58L17 64L29 42L22 90H78L71 42L83 64L97 58L80 20L62 12Z"),
      :shape(:gold, "M38 10L50 18L62 10L68 26L50 42L32 26Z"),
      :shape(:gold, "M23 80H77L78 91H22Z"),
      :line(:ink, "M50 18V90"),
      :dots(:cream, "M57 48V75M43 48V75"),
    ]
    :trees => [
      :shape(:bark, "M36 93Q46 80 43 54H57Q54 80 64 93Z"),
      :shape(:leaf, petals(50, 39, 29, 42, 9)),
      :shape(:gold, petals(50, 39, 14, 24, 7)),
      :shape(:madder, disc(50, 39, 7)),
      :dots(:cream, disc(50, 39, 26.7)),
    ]
    :bees => [
      :shape(:cream, "M48 46Q14 34 24 14Q46 6 48 46ZM52 46Q48 6 70 12Q82 30 52 46Z"),
      :shape(:ink, "M18 57L4 64L18 69Z"),
      :shape(:gold, oval(46, 62, 31, 21)),
      :patch(:ink, "M29 45Q22 62 29 79L38 82Q31 62 38 42ZM48 41Q42 62 48 83L57 81Q52 62 57 43Z"),
      :line(:ink, "M82 48Q82 36 90 33M87 50Q92 42 97 44"),
      :shape(:orange, disc(79, 60, 13)),
      :patch(:ink, disc(83, 57, 3)),
    ]
    :seas => [
      :shape(:sky, "M4 86Q14 34 54 32Q82 32 84 56Q70 44 60 56Q56 78 96 86Z"),
      :line(:cobalt, "M20 80Q28 48 52 44M36 80Q38 64 46 58"),
      :dots(:cream, "M22 40Q44 14 74 26Q90 34 94 50"),
    ]
    :keys => [
      :band(:cream, 6, "M40 40L18 88M20 84L8 78M25 73L15 68"),
      :shape(:cream, disc(40, 32, 15)),
      :band(:gold, 7, "M62 40L78 88M77 85L90 80M73 72L84 68"),
      :shape(:gold, petals(60, 28, 14, 27, 5)),
      :shape(:madder, disc(60, 28, 6)),
    ]
    :lake => [
      :line(:sky, oval(50, 70, 44, 19)),
      :dots(:cream, oval(50, 70, 33, 12)),
      :shape(:leaf, oval(50, 70, 22, 8)),
      :shape(:rose, "M50 70Q30 68 30 50Q42 52 50 64Q58 52 70 50Q70 68 50 70Z"),
      :shape(:cream, "M50 70Q36 56 50 40Q64 56 50 70Z"),
    ]
    :snake => [
      :band(:leaf, 6, "M22 84Q8 86 5 72"),
      :band(:leaf, 13, "M22 84H66C92 84 92 58 66 58H36C12 58 14 28 38 28H58"),
      :dots(:gold, "M22 84H66C92 84 92 58 66 58H36C12 58 14 28 38 28H58"),
      :line(:madder, "M82 27H92L97 22M92 27L97 32"),
      :shape(:leaf, "M54 27Q58 10 74 16Q86 22 86 28Q72 46 54 34Z"),
      :shape(:cream, disc(70, 24, 4)),
    ]
    :cake => [
      :shape(:cream, oval(50, 85, 46, 7)),
      :shape(:rose, "M14 56H86V82Q50 90 14 82Z"),
      :shape(:cream, "M14 54H86V62Q77 76 68 62Q59 76 50 62Q41 76 32 62Q23 76 14 62Z"),
      :shape(:madder, "M28 34H72V54H28Z"),
      :dots(:cream, "M34 44H68"),
      :band(:cream, 4, "M50 32V22"),
      :shape(:gold, "M50 2Q62 18 50 19Q38 18 50 2Z"),
    ]
    :rake => [
      :band(:madder, 6, "M50 90V38"),
      :band(:cream, 4, "M18 34V10M34 34V8M50 34V7M66 34V8M82 34V10"),
      :shape(:indigo, "M12 30H88V38Q50 54 12 38Z"),
      :dots(:gold, "M26 37H76"),
    ]
    :bay => [
      :line(:cream, "M14 76a36 30 0 0 1 72 0"),
      :dots(:sky, "M25 76a25 20 0 0 1 50 0"),
      :line(:sky, "M37 76a13 10 0 0 1 26 0"),
    ]
    :tray => [
      :shape(:gold, oval(50, 70, 47, 21)),
      :shape(:madder, oval(50, 69, 36, 14)),
      :band(:cream, 4, "M62 56Q74 56 77 40M36 44C18 38 20 62 36 60"),
      :shape(:cream, "M38 70Q24 46 42 37H58Q76 46 62 70Z"),
      :shape(:teal, "M40 37Q50 20 60 37Z"),
      :dots(:teal, "M42 54H60"),
    ]
    :spray => [
      :patch(
        :sky,
        "M47 84Q36 52 14 60Q8 74 24 72Q38 72 47 84ZM53 84Q64 52 86 60Q92 74 76 72Q62 72 53 84Z",
      ),
      :patch(:cream, "M50 80Q32 38 50 36Q68 38 50 80Z"),
      :dots(:cream, "M14 48Q50 4 88 50"),
    ]
    :hay => [
      :line(:gold, "M50 26L40 12M50 26V9M50 26L61 12"),
      :shape(:gold, "M6 86Q12 26 50 22Q88 26 94 86L82 82L72 91L61 84L50 92L39 84L28 91L18 82Z"),
      :line(
        :orange,
        "M26 60L22 76M39 62L37 77M50 63V80M61 62L63 77M74 60L78 76M42 32L38 41M58 32L62 41",
      ),
      :band(:madder, 4, "M20 46Q50 58 80 46"),
    ]
    :flower => [
      :band(:leaf, 3, "M50 92V60"),
      :shape(:leaf, "M50 90Q22 92 16 70Q42 68 50 90ZM50 90Q78 92 84 70Q58 68 50 90Z"),
      :shape(:cream, petals(50, 37, 15, 45, 7)),
      :shape(:gold, disc(50, 37, 13)),
      :patch(:wine, disc(50, 37, 6)),
    ]
    :tower => [
      :band(:bark, 2, "M24 36H76M20 54H80"),
      :shape(:ochre, "M24 92L33 22L36 8L43 20L50 3L57 20L64 8L67 22L76 92Z"),
      :shape(:night, "M41 92V76Q50 60 59 76V92ZM46 44V34Q50 28 54 34V44Z"),
      :dots(:cream, "M38 55H64"),
    ]
    :shower => [
      :dots(:cobalt, "M24 60L18 88M42 60L36 94M60 60L54 88M78 60L72 94"),
      :shape(
        :indigo,
        "M20 52C0 52 2 26 22 27C24 4 54 2 62 20C80 10 92 26 86 34C100 38 96 52 82 52Z",
      ),
      :line(:cream, "M30 40C28 20 56 18 54 34C52 44 40 42 42 34M66 40Q76 42 76 32"),
    ]
    :dune => [
      :shape(:orange, "M34 84Q56 70 70 50Q82 72 98 84Z"),
      :shape(:sand, "M2 86Q24 72 38 42Q56 74 82 86Z"),
      :shape(:orange, "M38 42Q30 66 46 72Q54 78 44 86H82Q56 74 38 42Z"),
    ]
    :moon => [
      :shape(:cream, "M62 8C4 6 0 90 60 90Q80 88 90 70C44 84 28 30 62 8Z"),
      :dots(:ochre, "M36 24C16 48 28 80 62 82"),
      :shape(:gold, spikes(72, 40, 6, 17, 4)),
    ]
    :spoon => [
      :band(:cream, 7, "M50 44V84"),
      :shape(:cream, oval(50, 28, 20, 25)),
      :shape(:ochre, oval(50, 28, 11, 16)),
      :shape(:gold, petals(50, 84, 6, 14, 4)),
    ]
    :balloon => [
      :line(:ink, "M38 64L42 80M62 64L58 80"),
      :shape(:madder, "M38 68C-6 36 22 3 50 3C78 3 106 36 62 68Z"),
      :shape(:gold, "M44 68C20 36 34 3 50 3C66 3 80 36 56 68Z"),
      :shape(:teal, "M50 68C38 36 42 3 50 3C58 3 62 36 50 68Z"),
      :shape(:bark, "M38 79H62L59 93H41Z"),
    ]
    :rocks => [
      :shape(:sand, "M26 56L32 20L54 10L72 26L76 58Z"),
      :shape(:ochre, "M3 90L8 58L32 46L54 60L56 90Z"),
      :shape(:orange, "M48 92L52 62L76 48L94 64L97 92Z"),
      :line(:ink, "M54 10L50 30L60 42M32 46L28 66L16 76M76 48L74 70L84 80"),
    ]
    :fox => [
      :shape(:orange, "M50 90C96 98 102 58 88 38C70 48 78 72 54 72Z"),
      :shape(:cream, "M88 38Q97 52 95 64L86 58L76 62Q77 46 88 38Z"),
      :shape(:orange, "M18 91Q16 62 30 48H48Q64 62 62 91Z"),
      :shape(:cream, "M29 56H49L39 82Z"),
      :shape(:orange, "M12 5L30 19H48L66 5L70 38L39 60L8 38Z"),
      :shape(:cream, "M8 38Q30 36 39 60Q48 36 70 38Q58 56 39 60Q20 56 8 38Z"),
      :patch(:ink, disc(28, 33, 3) + disc(50, 33, 3) + disc(39, 57, 4.5)),
    ]
    :clocks => [
      :band(:gold, 4, "M32 78L24 90M68 78L76 90"),
      :shape(:gold, "M10 32Q8 4 38 10ZM90 32Q92 4 62 10Z"),
      :shape(:madder, disc(50, 51, 36)),
      :shape(:cream, disc(50, 51, 28)),
      :dots(:ochre, disc(50, 51, 21.6)),
      :line(:ink, "M50 33V51L62 58"),
    ]
    :socks => [
      :shape(:gold, "M22 6H46V56Q46 66 38 70L18 80C4 84 0 68 10 62L22 52Z"),
      :shape(:cream, "M58 14H84V66Q84 76 76 80L52 91C38 95 32 78 44 72L58 62Z"),
      :shape(:madder, "M22 6H46V17H22ZM58 14H84V26H58ZM84 60Q66 64 74 81Q86 76 84 60Z"),
      :line(
        :indigo,
        "M24 30L30 25L35 31L40 25L44 30M60 40L66 35L71 41L77 35L82 40M60 52L66 47L71 53L77 47L82 52",
      ),
    ]
    :mat => [
      :line(:cream, "M16 50H8M14 59H5M12 68H3M10 77H2M84 50H92M86 59H95M88 68H97M90 77H98"),
      :shape(:ochre, "M17 43H83L92 85H8Z"),
      :shape(:madder, "M50 46L78 64L50 82L22 64Z"),
      :shape(:cream, "M50 56L62 64L50 72L38 64Z"),
    ]
    :cat => [
      :band(:night, 6, "M62 86C96 90 76 56 92 48"),
      :shape(:night, "M20 91Q14 62 32 46H54Q74 62 68 91Z"),
      :shape(:night, "M18 5L34 17H52L68 5L70 34Q66 54 43 54Q20 54 16 34Z"),
      :patch(:gold, "M24 32Q32 22 39 33Q31 39 24 32ZM62 32Q54 22 47 33Q55 39 62 32Z"),
      :patch(:rose, "M38 40H48L43 46Z"),
      :line(:ink, "M32 28V35M54 28V35M16 40L4 38M18 45L6 50M70 40L82 38"),
      :dots(:cream, "M29 60Q43 72 59 59M28 74Q43 86 61 73"),
    ]
    :hat => [
      :shape(:gold, oval(50, 70, 47, 17)),
      :shape(:gold, "M27 66Q24 24 50 24Q76 24 73 66Q50 78 27 66Z"),
      :shape(:madder, "M27 52Q50 62 73 52V66Q50 78 27 66Z"),
      :shape(:cream, "M68 60Q64 26 92 12Q94 44 68 60Z"),
      :dots(:cream, "M34 62Q48 68 62 64"),
    ]
    :bat => [
      :shape(
        :wine,
        "M50 44Q30 42 20 22Q2 38 3 66Q14 52 22 68Q34 56 42 74H58Q66 56 78 68Q86 52 97 66Q98 38 80 22Q70 42 50 44Z",
      ),
      :line(:rose, "M20 32L22 58M80 32L78 58"),
      :shape(:night, "M38 20L46 30H54L62 20Q70 62 50 84Q30 62 38 20Z"),
      :patch(:gold, disc(44, 41, 3.4) + disc(56, 41, 3.4)),
    ]
    :shell => [
      :shape(:orange, "M32 90L38 74H62L68 90Z"),
      :shape(
        :rose,
        "M44 84L10 56Q2 40 18 36Q20 20 37 23Q50 10 63 23Q80 20 82 36Q98 40 90 56L56 84Z",
      ),
      :line(:wine, "M45 78L19 38M48 76L37 25M52 76L63 25M55 78L81 38"),
      :patch(:cream, disc(50, 30, 3.5) + disc(31, 38, 3.5) + disc(69, 38, 3.5)),
    ]
    :bell => [
      :band(:gold, 3, disc(50, 13, 7)),
      :shape(:cream, disc(50, 83, 9)),
      :shape(:gold, "M10 79Q26 64 26 44Q28 19 50 19Q72 19 74 44Q74 64 90 79Z"),
      :shape(:teal, "M25 52H75L80 66H20Z"),
      :dots(:cream, "M30 59H72"),
    ]
    :well => [
      :band(:bark, 4, "M24 64V26M76 64V26"),
      :line(:ink, "M50 26V42"),
      :shape(:sky, "M41 41H59L56 54H44Z"),
      :shape(:madder, "M8 30L50 4L92 30Z"),
      :shape(:cream, "M16 60H84V86Q50 98 16 86Z"),
      :line(:ink, "M16 73Q50 81 84 73M38 61V76M62 61V76M28 76V89M50 78V91M72 76V89"),
      :dots(:gold, "M34 23H68"),
    ]
    :jar => [
      :shape(:orange, "M34 12H66L61 26C98 38 88 78 66 91H34C12 78 2 38 39 26Z"),
      :shape(:night, "M16 46H84Q86 56 82 67H18Q14 56 16 46Z"),
      :line(:cream, "M20 61L30 51L40 61L50 51L60 61L70 51L80 61"),
      :shape(:gold, oval(50, 12, 20, 5)),
      :dots(:cream, "M34 78H68"),
    ]
    :star => [
      :shape(:gold, spikes(50, 52, 22, 47, 5)),
      :shape(:orange, spikes(50, 52, 10, 22, 5)),
      :patch(:cream, disc(22, 16, 3) + disc(80, 16, 3) + disc(50, 90, 3)),
    ]
    :car => [
      :shape(:gold, "M4 76V58Q6 50 18 49Q24 24 48 24Q68 24 76 48Q96 50 97 64V76Z"),
      :shape(:sky, "M27 49Q30 33 44 32V49ZM52 32Q64 33 68 49H52Z"),
      :dots(:madder, "M12 59H90"),
      :shape(:night, disc(26, 78, 13) + disc(75, 78, 13)),
      :patch(:cream, disc(26, 78, 5) + disc(75, 78, 5)),
    ]
    :guitar => [
      :shape(
        :gold,
        "M50 36C72 36 70 52 66 58C88 72 76 94 50 94C24 94 12 72 34 58C30 52 28 36 50 36Z",
      ),
      :band(:bark, 6, "M50 52V14"),
      :shape(:cream, "M42 2H58L56 17H44Z"),
      :shape(:night, disc(50, 62, 8)),
      :dots(:madder, "M32 72Q34 87 50 87Q66 87 68 70"),
      :line(:ink, "M43 78H57"),
    ]
    :whale => [
      :dots(:cobalt, "M32 36Q32 10 14 18M32 28Q36 10 52 16"),
      :shape(
        :indigo,
        "M4 66C4 32 56 34 66 60Q78 66 80 50Q66 44 68 30Q80 32 83 40Q88 30 98 30Q100 46 90 51Q88 88 40 88Q4 88 4 66Z",
      ),
      :shape(:cream, "M5 70Q34 80 62 74Q58 88 38 88Q10 88 5 70Z"),
      :patch(:cream, disc(24, 60, 3.5)),
      :dots(:sky, "M38 52Q50 54 56 66"),
    ]
    :snail => [
      :line(:ink, "M80 50L74 32M86 50L93 32"),
      :shape(
        :gold,
        "M3 90Q20 76 68 74Q70 46 84 46Q98 48 92 70Q90 90 70 90Z"
          + disc(74, 30, 3)
          + disc(93, 30, 3),
      ),
      :shape(:madder, disc(40, 52, 30)),
      :line(
        :cream,
        "M40 52C48 48 50 62 40 63C24 62 26 40 42 39C64 40 64 72 40 74C14 72 12 36 36 30",
      ),
      :patch(:ink, disc(85, 58, 2.5)),
    ]
    :pail => [
      :band(:cream, 2, "M20 40C18 -4 82 -4 80 40"),
      :shape(:madder, "M18 40L28 87Q50 96 72 87L82 40Z"),
      :shape(:sky, oval(50, 40, 32, 9)),
      :line(:gold, "M27 64L35 74L43 65L50 76L57 65L65 74L73 64"),
    ]
    :mountain => [
      :shape(:indigo, "M1 92L50 4L99 92Z"),
      :shape(:cream, "M50 4L68 36L58 32L50 43L42 32L32 36Z"),
      :line(:ochre, "M24 64L37 52L50 64L63 52L76 64"),
      :dots(:cream, "M18 84L35 68L50 82L65 68L83 85"),
    ]
    :fountain => [
      :band(:sky, 4, "M50 50C48 4 16 8 14 52M50 50C52 4 84 8 86 52M50 50V6"),
      :shape(:cream, "M44 54H56L60 76H40Z"),
      :shape(:gold, "M28 46H72Q68 60 50 60Q32 60 28 46Z"),
      :shape(:indigo, "M5 70H95Q90 92 70 92H30Q10 92 5 70Z"),
      :dots(:cream, "M22 81H80"),
    ]
  }
}
