// Parses argument lists into typed records, and writes records back as short argument lists.

import ./src/table
