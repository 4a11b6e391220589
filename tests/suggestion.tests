// Suggestions for words in any alphabet.

import /argot
import /src/option { Option }
import /src/table { Table }

fn unset_text(name: Str) -> Option { Option { name, kind: :text, default_value: :unset } }

fn suggestion_in(table: Table, argument: [u8]) -> Text? {
  _ = argot.parse(table, [argument]) catch problem { return problem.suggestion }
  panic("the argument was accepted")
}

fn suggestion(argument: [u8]) -> Text? {
  options = ["limit", "вывод", "été", "出力形式"].map(name => unset_text(name))
  ok = Option { name: "ok", kind: :choice(["да", "нет"]), default_value: :unset }
  suggestion_in(Table(options + [ok], ["старт"]), argument)
}

test suggestion {
  "--ВЫВОД"    => "--вывод"
  "--ввыод"    => "--вывод"
  "--ÉTÉ"      => "--été"
  "--出力式"   => "--出力形式"
  "--出力形色" => "--出力形式"
  "СТАРТ"      => "старт"
  "--ok=ДА"    => "да"
  "--ete"      => none
  "--ok=до"    => none
  "--LIMIT"    => "--limit"
  "--lmit"     => "--limit"
}
