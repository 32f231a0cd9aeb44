#!/bin/sh
# Acts out every faint, and saves the poses for the album. Run it from the top of the project after
# a change to the physics or to the faints.
set -e
stills=$(stet eval site/src/faints/portraits.stet --json 'Console.print(still_of(each(Faint.all)))' | node -e '
  const { lines } = JSON.parse(require("fs").readFileSync(0, "utf8"))
  for (const { details } of lines[0].cases) console.log(details[0].replaceAll("\\", "").match(/{.*}/)[0])
')
echo "$stills" > site/src/faints/portraits.jsonl
