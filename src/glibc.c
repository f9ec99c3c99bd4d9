// The C side of glibc.stet.
// cc: -D_GNU_SOURCE
#include <time.h>
#include "stet.h"

static IntOrNone glibc_seconds(Text text, Text pattern) {
  struct tm parts = {.tm_year = 70, .tm_mday = 1};

  // strptime stops at a zero byte, so a text with one inside never matches to its end.
  const char *end = strptime(text.data, pattern.data, &parts);
  if (end != text.data + text.size) return (IntOrNone){.is_some = false};

  // timegm ignores the machine's time zone. It can't overflow, as strptime's years end at 9999.
  return (IntOrNone){.is_some = true, .value = timegm(&parts)};
}
