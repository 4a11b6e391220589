// The law about what pages and messages put in quotation marks.

import /src/escaping { quoted }

// Two different values are never quoted alike.
pub proof fn quotes_each_value_differently(one: [u8], other: [u8]) {
  require one != other
  claim quoted(one) != quoted(other)
}
