# The phrases that can begin a line of Charon's. The grammar decides where each one may be used,
# so the headings are only for the reader and the tests. A word in braces stands for any word of its
# kind, so a phrase has to make sense of whatever the poet brings. A verb can be held to one of
# its kinds in lexicon.txt, which then follows it after a colon.

# Where, when and how
in the long shadow of your {light}
in a language of {moons}
in a borrowed coat of {ice}
in the hour of {moons}
under the weight of {ice}
under a sky full of {moons}
through centuries of {ice}
beyond the last {moon}
at the speed of {ice}
on the far side of {ice}
far from any {moon}
between {ice} and {ice}
among the {cold} {moons}
beneath all this {ice}
with a mouth full of {moons}
with {ice} in my pockets
with the patience of {moons}
with only a {moon} for company
without a word for {ice}
for the sake of one {moon}
across miles of {ice}
like a rumor of {ice}
like a {cold} {moon}
like two {cold} {moons}
like {ice} learning to {drift}
all night
each {cold} year
{holding} what you left behind
{drifting} from habit
counting {moons} in my sleep
ferrying your {moons} home
wearing your {light}
mistaken for a {moon}
{held} by {ice}
{cold} as a {moon}
to keep one {moon} from harm

# Clauses that lean on another
where the {moons} go to {drift}
where no {moon} has ever been
where even {ice} grows {cold}
while the {moons} {drift}
while I count your {moons}
when the last {moon} {drifts}
until the {light} forgives us
until I turn to {ice}
before the {moons} can {drift}
because someone must {hold} you
because I too am {cold}
though I am only {ice}
though no {moon} is watching
if {ice} can be trusted
since the first {moon} {drifted}
as you {drift}
and I {hold} what remains
and I answer in {moons}
and I call it {ice}
and I am your other {moon}
and still I {drift}
and even the {moons} lean closer
and the {light} says nothing
but I have kept the {light}
but you are my only {light}
but the {moons} remember
yet we {drift} together
so I learn to {drift}
so I bring you {moons}

# Clauses of their own
I know your {light} by heart
I am the {cold} one
I have no word for {ice}
I was a {moon} once
I too am {cold}
I ferry the {moons} home
I {drift}
I still remember
I cannot {hold}
you taught me {ice}
you almost touch
you used to {hold}
we {drift} together
# This has no room for an object, so it mustn't follow "the door that".
we began:intransitive as one {moon}
we both know
your {light} always finds me
even {ice} has a shadow
nothing here can {hold} us
lend me your {light}
let the {moons} {drift}

# More about a thing
of {cold} {moons}
of {ice} and {ice}
that once was {ice}
that {holds} us
that {hold} us
that {drifts} in its sleep
that will not {drift}
that I mistook for {ice}
that no {moon} can {hold}
which is another word for {ice}
and all its {cold} {moons}

# Things
your {cold} {light}
my only {moon}
the same {cold} {light}
the ghost of a {moon}
a {cold} {moon}
a handful of {ice}
all this {ice}
two {cold} {moons}
what the {light} leaves behind
what I cannot {hold}
what passes for {ice}
you
{cold} {ice}
{cold} {moons}
{ice} and {ice}

# The rest of a thing
{ice}
{moons}
{moon}
{cold} {moon}
{moon} I cannot {hold}
last {cold} {light}
only {light} I know
{drifting} {light}

# Hinges, which can finish a thing in one reading and do something else in the other
gathering {ice}
circling {moons}
scattering {ice}
passing {moons}
burning {moons}
echoing {ice}

# What a subject does
{drift} in your shadow
{drift} like {ice}
{drift} with me
{hold} my only {light}
{hold} what remains
still {hold} you
do not {drift}
{drifts} in my shadow
{drifts} like {ice}
{holds} what remains
still {holds} us
{drifted} into {ice}
turned to {ice}
will {hold} us
cannot {drift}
am your {light}
is only {ice}
are two {moons}
be my {light}
{held} your {light}
{cold} and {cold}
so {cold}

# Asides, which leave a sentence as they found it
still
always
slowly
almost
once
again
small
old
{cold}
