// Which spelling is suggested for a slip: examples first, and then slips in every alphabet.

import unicode
import /argot { parse }
import /src/option { Option }
import /src/problem { Problem }
import /src/table { Command, Program, Table }
import ./helpers { flag, refusal, unset_text }
import ./tables { run, sample }

fn suggestion(argument: Str) -> Text? { refusal(sample, [argument]).suggestion }

test suggestion {
  "--verbsoe"        => "--verbose"
  "--colour"         => "--color"
  "--no-colour"      => "--no-color"
  "--log_level=info" => "--log-level"
  "--JOBS=2"         => "--jobs"
  "--log-level=deb"  => "debug"
  "--log-level=inof" => "info"
  "-quiet"           => "--quiet"
  "-offset=3"        => "--offset"
  "-qiuet"           => "--quiet"
  "-V"               => "-v"
  "--zebra"          => none
  "--log-level="     => none
  "-z"               => none
}

test "a suggestion may be for any option in a large table" {
  many = Table(List.filled_by(100, i => flag("option-{i}")) + [flag("zebra")])
  expect parse(many, ["--zerba"]) fails Problem { suggestion: "--zebra", .. }
}

test "a slip is refused, and the message has the suggestion" {
  expect refusal(sample, ["--jbos=2"]) == Problem {
    reason: :unknown_option,
    message: "unknown option '--jbos' (did you mean '--jobs'?)",
    suggestion: "--jobs",
    argument: 0,
  }
}

test "a letter that's unknown may get a suggestion, but one that's misplaced gets none" {
  options = [
    Option { ..flag("verbose"), letter: 'v' },
    Option { ..flag("hush"), letter: 'H', commands: [run] },
  ]
  commands = [Command { name: "run" }, Command { name: "work" }]
  table = Table.with_help(Program { name: "x" }, options, commands)
  misplaced = refusal(table, ["work", "-H"])
  expect misplaced.message == "-H has to follow the subcommand 'run'"
    and misplaced.suggestion is none
  expect refusal(table, ["-vV"]).message == "unknown option '-V' (did you mean '-v'?)"
  expect refusal(table, ["-verbose"]).message == "unknown option '-e' (did you mean '--verbose'?)"
}

// ## Words that aren't ASCII

fn non_ascii_suggestion(argument: [u8]) -> Text? {
  options = ["limit", "вывод", "été", "出力形式"].map(name => unset_text(name))
  ok = Option { name: "ok", kind: :choice(["да", "нет"]), default_value: :unset }
  refusal(Table(options + [ok], ["старт"]), [argument]).suggestion
}

test non_ascii_suggestion {
  "--ВЫВОД"    => "--вывод"
  "--ввыод"    => "--вывод"
  "--ÉTÉ"      => "--été"
  "--出力式"   => "--出力形式"
  "--出力形色" => "--出力形式"
  "СТАРТ"      => "старт"
  "--ok=ДА"    => "да"
  "--ete"      => none
  "--ok=до"    => none
  "--LIMIT"    => "--limit"
  "--lmit"     => "--limit"
}

test "SS for ß is two slips, and its own capital is none" {
  table = Table([unset_text("straße"), unset_text("maß")])
  expect refusal(table, ["--STRASSE"]).suggestion == "--straße"
  expect refusal(table, ["--MASS"]).suggestion is none
  expect refusal(table, ["--MAẞ"]).suggestion == "--maß"
}

// ## Generated slips

// Each has three letters, their capitals if it has any, and a character that's in no word.
table Alphabet | small: Str | capital: Str | stray: [u8] {
  ascii        | "abc"      | "ABC"        | "x"
  accented     | "eéè"      | "EÉÈ"        | "ê"
  cyrillic     | "абя"      | "АБЯ"        | "в"
  greek        | "αςω"      | "ΑΣΩ"        | [0xff]
  japanese     | "出力式"   | "出力式"     | "色"
  mixed        | "aⱥ𐐨"      | "AȺ𐐀"        | [0x80]
}

type Letter = Int where 0 <= it < 3
type Word = List<Letter> where 1 <= it.size <= 8
type Key = small(Letter) | capital(Letter) | stray
type Slip = add(u8, Key) | drop(u8) | change(u8, Key) | swap(u8)
type Slips = List<Slip> where it.size <= 3

fn Alphabet.word(self, letters: [Letter]) -> Text {
  letters.map(letter => "{@small.char_list()[letter]}").join("")
}

fn Alphabet.typed(self, keys: [Key]) -> List<u8> {
  keys.flat_map(key => match key {
    :small(letter) => copy @word([letter]).bytes
    :capital(letter) => copy "{@capital.char_list()[letter]}".bytes
    :stray => copy @stray
  })
}

fn mistyped(word: [Letter], slips: [Slip]) -> List<Key> {
  var keys = word.map(letter => Key.small(letter))
  for slip in slips {
    match slip {
      :add(at, key) => keys.insert(Int(at) % (keys.size + 1), key)
      :drop(at) => if keys.size > 1 { _ = keys.remove(Int(at) % keys.size) }
      :change(at, key) => keys[Int(at) % keys.size] = key
      :swap(at) => keys.swap(Int(at) % keys.size, (Int(at) + 1) % keys.size)
    }
  }

  keys
}

// The word that's suggested, which has to be the same for an option, a subcommand and a choice.
// What's typed has to be none of the words.
fn suggested(words: [Text], typed: [u8]) -> Size? {
  command = refusal(Table([], words), [typed]).suggestion
  choice = Option { name: "ok", kind: :choice(words), default_value: :unset }
  expect refusal(Table([choice]), [concat(["--ok=", typed])]).suggestion == command

  // The start of an option's name is an abbreviation, and not a slip.
  if not words.any(word => word.bytes.starts_with(typed)) {
    options = words.map(name => Option { name, kind: :text, default_value: :text([]) })
    expect refusal(Table(options), [concat(["--", typed])]).suggestion
      == command.map(word => "--{word}")
  }

  words.find(try command)
}

test "a slip gets the suggestion that it would in ASCII, whatever the alphabet" (
  meant: Word,
  rivals: List<Word>,
  slips: Slips,
) {
  words = Set.of(rivals.first_items(3) + [meant]).keys()
  keys = mistyped(meant, slips)
  if words.any(word => mistyped(word, []) == keys) { return }

  ascii = Alphabet.ascii
  wanted = suggested(words.map(word => ascii.word(word)), ascii.typed(keys))
  for alphabet in Alphabet.all {
    if alphabet.small == alphabet.capital and keys.any(key => key is :capital(_)) { continue }
    expect suggested(words.map(word => alphabet.word(word)), alphabet.typed(keys)) == wanted
  }
}

test "a word allows two slips from six characters, one from three, and otherwise none" {
  alphabet = each(Alphabet.all)
  for size, allowed in [0, 0, 0, 1, 1, 1, 2, 2, 2, 2] {
    word = alphabet.word(List.filled(size, 0))
    for count in 1..=size {
      strays = List.filled(count, Key.stray)
      for kept in [size, size - count] {
        typed = alphabet.typed(strays + List.filled(kept, Key.small(0)))
        expect (suggested([word], typed) is not none) == (count <= allowed)
      }
    }
  }
}

// A word of one letter allows no slip.
fn is_no_slip(typed: Char, meant: Char) -> Bool { suggested(["{meant}"], "{typed}") is not none }

test "no letter's other case is a slip" {
  for code in 0..0x2_0000 {
    letter = Char.of(u32(code)) else continue
    for other in [unicode.upper_char(letter), unicode.lower_char(letter)] {
      if other != letter {
        expect is_no_slip(other, letter) and is_no_slip(letter, other)
      }
    }
  }
}

test is_no_slip {
  'σ', 'ς' => true
  'I', 'ı' => true
  'İ', 'i' => true
  'i', 'ı' => false
  'I', 'İ' => false
  'e', 'é' => false
  'Е', 'ё' => false
  's', 'ß' => false
  '_', '+' => false
}

test "each byte that isn't UTF-8 is one character, and matches none" {
  expect suggested(["été"], [0xe9, 't', 0xc3, 0xa9]) == 0
  expect suggested(["été"], [0xe9, 't', 0xe9]) is none
  expect suggested(["出力式"], concat(["出力式", "色".bytes[..1]])) == 0
  expect suggested(["出力式"], concat(["出力式", "色".bytes[..2]])) is none
  expect suggested(["\u{fffd}"], [0xff]) is none
}
