Usage: batch work [OPTION]... FILE...

Options:
  -v, --verbose[=N], --no-verbose
      Say more.
      From 0 to 3.
  -q, --quiet, --no-quiet
      Say nothing.
  --shard=N
      Which worker this is.
      From 0 to 63.
      Default: 0
  -s, --suffix=TEXT
      What to add to each file's name.
      Default: '.out'
  -t, --tag=TAG, --no-tag
      A label for each line.
      May be repeated.
  -h, --help
      Show this help.

Not together:
  --verbose and --quiet
