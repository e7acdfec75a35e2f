#!/bin/sh
# A new public call can't hand out a plan in which a flight is neither canceled nor landing.
set -eu

library="$(cd "$(dirname "$0")/../src/landing" && pwd)"
scratch="$(mktemp -d)"
trap 'rm -rf "$scratch"' EXIT
cd "$scratch"
for folder in . terms proofs; do
  mkdir -p "$folder"
  cp "$library/$folder"/*.stet "$folder"
done

# Adds a Plan.draft with this body, and expects stet to refuse it with these words.
expect_refusal() {
  cp "$library/rationing.stet" .
  cat >> rationing.stet <<END

pub fn Plan.draft(capacity: Capacity, flights: [Flight]) -> Plan fails Refusal {
  $1
}
END
  if stet prove landing.stet Plan.draft > said 2>&1 || ! grep -q "$2" said; then
    cat said
    exit 1
  fi
}

expect_refusal 'first_draft(capacity, flights)' 'type-mismatch: Expected `Plan`'
expect_refusal 'draft = first_draft(capacity, flights)
  Plan { capacity, now: 0, is_revised: false, slots: draft.slots, bookings: draft.bookings }' '`is_complete(.*)` is false'
