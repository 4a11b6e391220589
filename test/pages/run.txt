Usage: batch run [OPTION]... FILE...

Start the workers.

Options:
  -v, --verbose[=N], --no-verbose
      Say more.
      From 0 to 3.
  -q, --quiet, --no-quiet
      Say nothing.
  -j, --jobs=N
      How many workers to start.
      From 1 to 64.
      Default: 1
  -s, --suffix=TEXT
      What to add to each file's name.
      Default: '.out'
  -t, --tag=TAG, --no-tag
      A label for each line.
      May be repeated.
  -h, --help
      Show this help.

Not together:
  --verbose and --quiet
