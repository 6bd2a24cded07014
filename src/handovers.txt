# The phrases that can follow a beginning when Pluto stops in mid-sentence. They leave the shared
# sentence needing just what his own needs, so that the poet's next line reads on from both.

# Pluto needs a thing.
, I {hold}
, I remember
, I {drift} toward
, we {drift} in
, you {hold}
, the {light} {holds}
, and I {hold}
, and I remember
, and you are
that {holds}
{holds}
{hold}
and
of
in
like

# Pluto needs the rest of a thing.
, I {hold} the
, I {hold} your
, I am a
, I am an
, we share the same
, and you are the
, and I {hold} the dark
in the dark
in the cold
like a
like an
and the
of your
{holds} the
{hold} the

# Pluto needs a verb.
, I
, we
, the {light}
, the {moons}
, and I
, and you
, and your {light}
, and the {moons}
while I
where we
where the {light}
, I learn to
, I cannot
, I have
, I am
, and I am
, I grow
to
that

# Pluto needs a clause.
, and
, but
, and yet
, and in the {ice}
, and when you {drift}
, I {drift} , and
, I {drift} while
, I know
until
because
