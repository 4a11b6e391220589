# Argot
A library for C programs that parses argument lists into typed records, and writes records back as short argument lists.
