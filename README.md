# Landing Slots in Fog

Rations an airport's reduced landing capacity in original schedule order, then refills canceled
slots while rewarding the airline that gave them up.
