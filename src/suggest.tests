fn slips_between(typed: [u8], word: Str) -> Int { slips(characters_of(typed), word.char_list()) }

test slips_between {
  "", ""               => 0
  "abc", ""            => 3
  "", "abc"            => 3
  "DRY_RUN", "dry-run" => 0
  "jbos", "jobs"       => 1
  "colour", "color"    => 1
  "ojsb", "jobs"       => 2
  "kitten", "sitting"  => 3
}

test likely_word {
  "verson", ["verbose", "version"]  => 1
  "vrebsoe", ["verbose", "version"] => 0
  "colorss", ["colors", "colours"]  => 0
  "colorss", ["colours", "colors"]  => 1
  "vrbse", ["verbose"]              => 0
  "verbose12", ["verbose"]          => 0
  "xxterminated", ["unterminated"]  => 0
  "xxxerminated", ["unterminated"]  => none
  "ver", ["verbose", "version"]     => none
  "jxbx", ["jobs"]                  => none
  "x", ["a", ""]                    => none
  "x", []                           => none
}
