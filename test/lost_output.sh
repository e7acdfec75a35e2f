#!/bin/sh
# A plan that couldn't be written mustn't look like a success.
if [ ! -c /dev/full ]; then
  echo "this machine has no /dev/full" > "$SKIP_FILE"
  exit 0
fi

echo '{"capacity": {"start": "2027-01-07 08:00", "per_hour": [6]}, "flights": []}' |
  "$PROGRAM" > /dev/full
[ $? -eq 3 ]
