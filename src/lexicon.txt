# The nouns, verbs and adjectives that the program knows, grouped by the image that they belong to.
#
# A line is "KINDS: WORDS". Charon answers an image with the starred words of its group, and uses
# the others only after the poet has. Irregular forms are spelled out, as singular/plural or as
# base/past/participle, with the -ing form last if that's irregular too.

[cold]
count: *glacier *snowflake icicle blizzard crystal iceberg avalanche coat glove
count mass time: *winter
mass: *ice *snow *frost cold sleet hail chill nitrogen methane snowfall tundra
adjective: *cold *frozen *white *numb *brittle icy cool crisp bleak polar arctic
intransitive: *shiver
intransitive transitive: *thaw *melt *freeze/froze/frozen cool chill

[dark]
count mass: *shadow
count mass time: *night midnight evening
count: *eclipse cave void abyss cellar veil silhouette
mass: *darkness *dusk dark twilight shade gloom nightfall black
adjective: *dark *unlit *dim *hidden *black blind gray grey invisible unseen starless moonless
intransitive: *fade *vanish disappear wane
intransitive transitive: *darken *hide/hid/hidden dim
transitive: *eclipse *cover shadow

[light]
count mass: *light flame fire color colour
count: *lamp *lantern *ember *candle *spark sun beacon lighthouse halo torch ray beam glow
count: sunrise sunset rainbow match
count mass time: *morning dawn noon
mass: *daylight *ash sunlight moonlight starlight smoke heat warmth gold silver lightning
adjective: *bright *pale *faint *warm *golden light hot red yellow orange silver clear luminous
intransitive: *glow *flicker *shine/shone/shone glimmer gleam shimmer glitter blaze flash
intransitive transitive: *burn
transitive: *kindle *warm light/lit/lit

[sky]
count: *star *moon *comet *horizon planet sky world galaxy constellation universe meteor asteroid
count: satellite telescope astronomer spacecraft probe rocket atmosphere system nebula sphere belt
count mass: space heaven
mass: *starlight *gravity stardust
adjective: *weightless *vast *endless infinite solar lunar celestial high
intransitive: *rise/rose/risen *fall/fell/fallen soar
intransitive transitive: hang/hung/hung
transitive: *chart *outshine/outshone/outshone

[orbit]
count mass: *orbit motion balance
count: *circle *dance *wheel *waltz ring center centre axis/axes arc curve spiral turn step dancer
count: partner tether thread string rope knot chain loop
mass: *gravity *weight pull
adjective: *slow *steady *dizzy *faithful round quick fast still
intransitive: *sway *dance waltz revolve wobble lean
intransitive transitive: *circle *spin/spun/spun *orbit turn tilt swing/swung/swung move roll
transitive: *tether *face *follow pull push tug tie bind/bound/bound draw/drew/drawn lock drag

[distance]
count mass: *distance *exile
count: *road *map *bridge edge mile path journey border stranger traveler traveller train station
count: city town street country village car bus ticket suitcase compass place inch corner side
adjective: *distant *lost *small *far *faraway long wide near close remote outer tiny little narrow
intransitive: *wander *drift travel walk run/ran/run return arrive roam hurry stray step
intransitive transitive: leave/left/left pass reach follow visit escape climb meet/met/met ride/rode/ridden
intransitive transitive: drive/drove/driven
transitive: *cross *find/found/found *measure lose/lost/lost seek/sought/sought chase discover

[stone]
count mass: *stone rock glass metal
count: *crater *mountain *canyon *pebble hill valley cliff desert plain ridge crack surface core
count: diamond coin ruin
mass: *dust *iron *sand earth ground clay mud dirt rust gravel marble land steel
adjective: *heavy *hollow *broken *bare hard rough smooth sharp solid dry flat
intransitive: *crumble *settle
intransitive transitive: *break/broke/broken crack shatter split/split/split dig/dug/dug
transitive: *carve *bury *weigh throw/threw/thrown build/built/built

[water]
count: *tide *river *shore *harbor sea ocean wave lake island boat ship harbour anchor well stream
count: pool pond beach sail flood storm cloud drop shell
count mass: *rain *water wind
mass: *salt fog mist weather thunder foam air
adjective: *deep *blue *tidal *shallow wet calm damp
intransitive: *float *ebb flow swim/swam/swum rain snow sail
intransitive transitive: *sink/sank/sunk *spill drown pour wash drink/drank/drunk fill drop blow/blew/blown

[body]
count: *heart *hand *face *scar *mouth *rib eye arm body head shoulder throat tongue lip finger palm
count: foot/feet tooth/teeth knee leg chest spine wrist ear neck back wound pulse smile kiss
count mass: *breath *bone skin hair touch
mass: blood flesh hunger thirst
adjective: *tender *bruised *open naked thin soft hungry weak strong alive sick
intransitive: *tremble *ache *breathe kneel/knelt/knelt smile bleed/bled/bled stand/stood/stood
intransitive: sit/sat/sat look stare gaze blink
intransitive transitive: *touch kiss heal beat/beat/beaten shake/shook/shaken eat/ate/eaten
intransitive transitive: bend/bent/bent hurt/hurt/hurt watch
transitive: *hold/held/held *carry *cradle wear/wore/worn swallow taste lift press wrap breathe
transitive: catch/caught/caught bear/bore/borne raise

[home]
count: *door *window *house *room *key *threshold bed table chair kitchen wall roof floor stair cup
count: bowl spoon plate knife/knives kettle blanket pillow mirror porch gate curtain shoe dress shirt
count: pocket box bottle mother father child/children sister brother daughter son family baby school
count: grandmother grandfather wife/wives husband neighbor neighbour phone
count mass: home
mass: *bread *sleep tea coffee milk wine sugar soup laundry wool silk
adjective: *empty *borrowed *familiar safe clean full tired asleep awake sleepless
intransitive: *sleep/slept/slept *rest *knock live lie/lay/lain
intransitive transitive: *wake/woke/woken open close shut/shut/shut fold enter sweep/swept/swept
transitive: *keep/kept/kept *mend *shelter unlock borrow

[voice]
count: *name *voice *word *letter *echo *bell question answer story poem book page line message
count: signal secret prayer promise whisper lullaby note list number lie radio
count mass: *silence *song sound language truth paper
mass: *static music ink noise laughter news quiet hush
adjective: *quiet *unspoken *nameless *wordless silent loud secret true mute
intransitive: *listen *hum talk laugh pray shout scream
intransitive transitive: *answer *whisper *sing/sang/sung *echo speak/spoke/spoken call ask count
intransitive transitive: write/wrote/written read/read/read ring/rang/rung
transitive: *name *repeat spell send/sent/sent erase rename demote

[time]
count time: *year *hour *century day moment minute second week month season afternoon lifetime
count mass time: time
count mass: *memory age history life/lives
count: *clock *calendar *dream photograph picture end ending beginning past future birthday
mass: *patience childhood eternity youth
adjective: *old *patient *ancient *late *brief young new early eternal forgotten
intransitive: *wait *linger *dream age last happen pause
intransitive transitive: *remember *forget/forgot/forgotten/forgetting end change stop start finish
intransitive transitive: begin/began/begun/beginning
transitive: *outlast spend/spent/spent save waste

[longing]
count: *ghost *wish *vow friend lover companion twin soul tear grave god king angel gift ferryman/ferrymen
count: ferry underworld dwarf
count mass: *sorrow *absence love hope fear loss death joy desire pain
mass: *grief *longing *mercy loneliness solitude tenderness peace faith shame anger wonder beauty
mass: emptiness stillness grace
adjective: *lonely *gentle *strange *stubborn sad happy afraid dear dead beautiful bitter cruel kind
adjective: holy sorry brave proud angry glad shy lovely free
intransitive: *grieve weep/wept/wept cry sigh die belong yearn care matter
intransitive transitive: *mourn *forgive/forgave/forgiven
transitive: *miss *love *haunt trust fear hate abandon bless

[garden]
count: *seed *root *garden *orchard *moth *wing *field flower tree leaf/leaves rose branch forest
count: petal thorn apple plum peach lemon orange weed meadow bird feather nest crow sparrow owl
count: dog cat horse wolf/wolves fox bee whale fish/fish deer/deer animal egg
count mass time: *summer spring autumn
mass: *moss *honey *pollen grass fruit wood soil
adjective: *green *wild *sweet ripe fresh brown purple pink violet
intransitive: *bloom *ripen wither blossom fly/flew/flown howl bark
intransitive transitive: *gather *scatter grow/grew/grown
transitive: *plant *tend pick feed/fed/fed cut/cut/cut

# These words carry no image, so Charon doesn't echo them.
[]
count: thing way part piece half/halves kind shape size point reason other self/selves mind
count: man/men woman/women person/people girl boy thought idea game war hole top bottom middle fact
count mass: work matter habit speed
count: sake rumor handful
mass: company harm heart
adjective: good better best bad worse worst big great large huge short tall low first last next ninth
adjective: only own same other whole different real right wrong sure certain enough alone simple
adjective: perfect ordinary poor rich easy ready single sudden thick tight loose inner second third
intransitive: go/went/gone come/came/come stay remain think/thought/thought hope wish wonder work
intransitive transitive: know/knew/known see/saw/seen hear/heard/heard learn try believe play help
intransitive transitive: understand/understood/understood fail win/won/won fight/fought/fought notice
intransitive transitive: choose/chose/chosen
transitive: make/made/made take/took/taken get/got/gotten give/gave/given put/put/put set/set/set
transitive: bring/brought/brought say/said/said tell/told/told feel/felt/felt want need like use
transitive: become/became/become mean/meant/meant show/showed/shown teach/taught/taught share offer
transitive: lay/laid/laid buy/bought/bought sell/sold/sold pay/paid/paid own owe kill imagine
transitive: lend/lent/lent lead/led/led steal/stole/stolen tear/tore/torn promise trace mark
transitive: ferry mistake/mistook/mistaken
linking: seem become/became/become grow/grew/grown feel/felt/felt stay remain turn look sound
linking: go/went/gone get/got/gotten
giving: give/gave/given tell/told/told call name bring/brought/brought send/sent/sent owe offer
giving: show/showed/shown teach/taught/taught lend/lent/lent make/made/made
saying: know/knew/known say/said/said think/thought/thought believe hope wish swear/swore/sworn
saying: pretend imagine
wanting: want need try learn long seem mean/meant/meant refuse promise use hope wish
letting: let/let/let make/made/made watch hear/heard/heard see/saw/seen feel/felt/felt help
continuing: keep/kept/kept stop start begin/began/begun/beginning
