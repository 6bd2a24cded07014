# The phrases that can follow a beginning, and bring a sentence to rest.
, I {drift}
, I listen
, I answer
, I stay
, I face you
, I {hold} you
, I keep your {light}
, I count {moons}
, I am your {moon}
, I grow {cold}
, I learn to {drift}
, we {drift}
, we share one {moon}
, we begin again
, you {drift}
, you find me
, you are my {light}
, your {light} {drifts}
, the {moons} {drift}
, something {drifts}
, nothing is lost
, {hold} me
, come closer
, and I {drift}
and {drift}
and {drifts}
beside you
between us
{drifts}
{drift}
{holds} me
will {hold} us
