// glibc's strptime and timegm. glibc.c answers the port.

pub port Glibc {
  // Reads all of `text` by a strptime pattern, and returns timegm's seconds since 1970, or none if
  // the text doesn't match. What the pattern leaves out is taken from 1970-01-01 00:00.
  //
  // Both functions are lenient: for example, they take 30 February to be a day in March.
  seconds(text: Str, pattern: Str) readonly -> Int?
}
