# The phrases that can begin a line of Charon's. The grammar decides where each one may be used,
# so the headings are only for the reader. A word in braces stands for any word of its kind.

# Where, when and how
in the {cold} {light}
under the {ice}
under {cold} {moons}
through the {ice}
beyond the last {moon}
at the edge of the {light}
on the far side of {ice}
far from any {moon}
between {ice} and {ice}
between two {moons}
among the {moons}
after all this {ice}
after all these {moons}
with my {cold} {light}
with your {light}
without a {moon}
without {ice}
against the {ice}
toward your {light}
for one last {moon}
across miles of {ice}
in a language of {moons}
like {ice}
like a {cold} {moon}
like two {moons}
like {drifting} {ice}
all night
each {cold} year
every winter
{holding} your {light}
{drifting} like {ice}
{held} by {ice}
{cold} as a {moon}
{cold} with {ice}
to {hold} your {light}

# Clauses that lean on another
where the {light} {drifts}
where no {moon} {drifts}
while the {moons} {drift}
when your {light} {drifts}
until the {light} {drifts}
before the {moons} can {drift}
because you {hold} me
because I am {cold}
though I am only {ice}
if {ice} can {drift}
as you {drift}
and I {hold} your {light}
and I am your {moon}
and still I {drift}
and the {light} {drifts}
and even the {moons} {drift}
and nothing {drifts}
but I {hold} the {ice}
but you are my {light}
but the {moons} remember
yet we {drift} together
so I learn to {drift}

# Clauses of their own
I {hold} your {light}
I am the {cold} {moon}
I have {held} your {moons}
I was a {moon} once
I too am {cold}
I {drift}
I still remember
I cannot {hold}
I have never {held}
you {hold} my {light}
you almost touch
you used to {hold}
we {drift} together
we are two {moons}
we both know
your {light} {holds} me
my {light} {drifts}
even {ice} {drifts}
nothing {holds} us

# More about a thing
of {ice}
of {cold} {moons}
of {ice} and {ice}
of your {light}
that {holds} me
that {hold} us
that {drifts}
that will not {drift}
that I {hold}
that no {moon} can {hold}
and a {cold} {moon}
and all its {ice}

# Things
your {cold} {light}
my only {moon}
the same {cold} {light}
a {moon} of {ice}
a {cold} {moon}
all this {ice}
two {cold} {moons}
what the {light} {holds}
what I cannot {hold}
you
{cold} {ice}
{cold} {moons}
{ice} and {ice}

# The rest of a thing
{ice}
{moons}
{moon}
{cold} {moon}
{moon} of {ice}
{moon} I {hold}
last {cold} {light}
only {light} I know
{drifting} {light}

# Hinges, which can finish a thing in one reading and do something else in the other
gathering {ice}
circling {moons}
scattering {ice}
passing {moons}
burning {ice}
echoing {ice}
near {ice}
past {moons}

# What a subject does
{drift} in your {light}
{drift} like {ice}
{drift} with me
{hold} my {light}
{hold} the {cold} {light}
still {hold} you
do not {drift}
{drifts} in my {light}
{drifts} like {ice}
{holds} my {light}
still {holds} us
{drifted} into {ice}
turned to {ice}
will {hold} us
cannot {drift}
am your {light}
is only {ice}
are two {moons}
be my {light}
{held} your {light}
{cold} and {cold}
so {cold}

# Asides, which leave a sentence as they found it
still
always
slowly
almost
once
again
small
old
{cold}
