Usage: batch [OPTION]... COMMAND

Divides files among workers.

Commands:
  run
      Start the workers.

Options:
  -v, --verbose[=N], --no-verbose
      Say more.
      From 0 to 3.
  -q, --quiet, --no-quiet
      Say nothing.
  -h, --help
      Show this help.

Not together:
  --verbose and --quiet
