// Has `stet prove` prove the laws, which nothing else imports. A law is a rule about the calls that
// C makes, or about several calls together. The other rules are claims on the functions themselves.

import ./laws/abbreviations
import ./laws/editing
import ./laws/help
import ./laws/helpers
import ./laws/parsing
import ./laws/quoting
import ./laws/required
import ./laws/writing
