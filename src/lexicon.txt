# The nouns, verbs and adjectives that the program knows, grouped by the image that they belong to.
#
# A line is "KINDS: WORDS". Charon answers an image with the starred words of its group, and uses
# the others only after the poet has. Irregular forms are spelled out, as singular/plural or as
# base/past/participle, with the -ing form last if that's irregular too. An adjective that can't
# stand before a noun is "predicative", and one that can be a plural after "the" is "collective".

[cold]
count: *glacier *snowflake icicle blizzard crystal iceberg avalanche coat glove flake floe sled
count: scarf mitten pole
count mass time: *winter
mass: *ice *snow *frost cold sleet hail chill nitrogen methane snowfall tundra slush
adjective: *cold *frozen *white *numb *brittle icy cool crisp bleak polar arctic frigid glacial
adjective: snowy wintry
intransitive: *shiver
intransitive transitive: *thaw *melt *freeze/froze/frozen cool chill

[dark]
count: *eclipse cave void abyss cellar veil silhouette nightmare tunnel pit mask cloak raven
count mass: *shadow
count mass time: *night midnight evening
mass: *darkness *dusk dark twilight shade gloom nightfall black
adjective: *dark *unlit *dim *hidden *black blind gray grey invisible unseen starless moonless dull
adjective: faded murky nocturnal
intransitive: *fade *vanish disappear wane lurk loom
intransitive transitive: *darken *hide/hid/hidden dim
transitive: *eclipse *cover shadow blur obscure

[light]
count: *lamp *lantern *ember *candle *spark sun beacon lighthouse halo torch ray beam glow sunrise
count: sunset rainbow match bulb furnace hearth reflection flare prism
count mass: *light flame fire color colour
count mass time: *morning dawn noon
mass: *daylight *ash sunlight moonlight starlight smoke heat warmth gold silver lightning sunshine
mass: radiance amber coal
adjective: *bright *pale *faint *warm *golden light hot red yellow orange silver clear luminous
adjective: brilliant radiant crimson scarlet shiny
intransitive: *glow *flicker *shine/shone/shone glimmer gleam shimmer glitter blaze flash sparkle
intransitive: twinkle smolder flare
intransitive transitive: *burn
transitive: *kindle *warm light/lit/lit reflect illuminate cast/cast/cast ignite

[sky]
count: *star *moon *comet *horizon planet sky world galaxy constellation universe meteor asteroid
count: satellite telescope astronomer spacecraft probe rocket atmosphere system nebula sphere belt
count: globe orb crescent giant astronaut camera eon
count mass: space heaven
mass: *starlight *gravity stardust cosmos vacuum science
adjective: *weightless *vast *endless infinite solar lunar celestial high cosmic stellar starry
adjective: alien
intransitive: *rise/rose/risen *fall/fell/fallen soar hover collide
intransitive: arise/arose/arisen
intransitive transitive: hang/hung/hung
transitive: *chart *outshine/outshone/outshone

[orbit]
count: *circle *dance *wheel *waltz ring center centre axis/axes arc curve spiral turn step dancer
count: partner tether thread string rope knot chain loop ellipse barycenter rhythm pair cycle
count: revolution pendulum embrace bond
count: *orbit
mass: orbit
count mass: motion balance
mass: *gravity *weight pull
adjective: *slow *steady *dizzy *faithful round quick fast still constant eccentric binary crooked
adjective: restless equal
intransitive: *sway *dance waltz revolve wobble lean
intransitive transitive: *circle *spin/spun/spun *orbit turn tilt swing/swung/swung move roll rotate
intransitive transitive: twist whirl twirl slip slide/slid/slid
transitive: *tether *face *follow pull push tug tie bind/bound/bound draw/drew/drawn lock drag
transitive: embrace join release

[distance]
count: exile *road *map *bridge edge mile path journey border stranger traveler traveller train
count: station city town street country village car bus ticket suitcase compass place inch corner
count: side gap trail highway sidewalk footstep footprint visitor direction frontier airport park
count: market outcast foreigner stride tread
count mass: *distance
mass: *exile north south east west
adjective: *distant *lost *small *faraway far long wide near close remote outer tiny little narrow
adjective: foreign separate straight outermost
intransitive: *wander *drift travel walk run/ran/run return arrive roam hurry stray step depart
intransitive: stumble crawl creep/crept/crept flee/fled/fled rush jump leap/leapt/leapt
intransitive: stride/strode/stridden slink/slunk/slunk speed/sped/sped
intransitive transitive: leave/left/left pass reach follow visit escape climb meet/met/met
intransitive transitive: ride/rode/ridden drive/drove/driven
intransitive transitive: tread/trod/trodden withdraw/withdrew/withdrawn shrink/shrank/shrunk
transitive: *cross *find/found/found *measure lose/lost/lost seek/sought/sought chase discover
transitive: approach divide separate guide
transitive: overtake/overtook/overtaken outrun/outran/outrun/outrunning

[stone]
count: *crater *mountain *canyon *pebble hill valley cliff desert plain ridge crack surface core
count: diamond coin ruin boulder grain fragment shard brick fossil volcano/volcanoes peak tower
count: statue jewel pearl
count mass: *stone rock glass metal
mass: *dust *iron *sand earth ground clay mud dirt rust gravel marble land steel granite copper
mass: rubble chalk
adjective: *heavy *hollow *broken *bare hard rough smooth sharp solid dry flat jagged barren rocky
adjective: fragile dusty
intransitive: *crumble *settle collapse
intransitive transitive: *break/broke/broken crack shatter split/split/split dig/dug/dug
transitive: *carve *bury *weigh throw/threw/thrown build/built/built strike/struck/struck
transitive: hit/hit/hit crush scrape
transitive: fling/flung/flung sling/slung/slung hew/hewed/hewn rebuild/rebuilt/rebuilt

[water]
count: *tide *river *shore *harbor sea ocean wave lake island boat ship harbour anchor well stream
count: pool pond beach sail flood storm cloud drop shell current puddle ripple breeze raindrop creek
count: coast oar depth fountain
count: rain water wind
mass: *rain *water wind
mass: *salt fog mist weather thunder foam air dew steam
adjective: *deep *blue *tidal *shallow wet calm damp liquid salty stormy swollen
intransitive: *float *ebb flow swim/swam/swum rain snow sail drip ripple swell swell/swelled/swollen
intransitive transitive: *sink/sank/sunk *spill drown pour wash drink/drank/drunk fill drop
intransitive transitive: blow/blew/blown dissolve flood boil stir row

[body]
count: *heart *hand *face *scar *mouth *rib eye arm body head shoulder throat tongue lip finger palm
count: foot/feet tooth/teeth knee leg chest spine wrist ear neck back wound pulse smile kiss lung
count: vein cheek toe thumb fist skull belly hip brow eyelid heartbeat brain gaze glance
count mass: *breath *bone skin hair touch
mass: blood flesh hunger thirst sight sweat strength
adjective: *tender *bruised *open naked thin soft hungry weak strong sick weary sore frail raw
predicative: alive
intransitive: *tremble *ache *breathe kneel/knelt/knelt smile bleed/bled/bled stand/stood/stood
intransitive: sit/sat/sat look stare gaze blink nod blush shudder
intransitive: cling/clung/clung
intransitive transitive: *touch kiss heal beat/beat/beaten shake/shook/shaken eat/ate/eaten
intransitive transitive: bend/bent/bent hurt/hurt/hurt watch smell wave
intransitive transitive: sting/stung/stung spit/spat/spat
transitive: *hold/held/held *carry *cradle wear/wore/worn swallow taste lift press wrap breathe
transitive: catch/caught/caught bear/bore/borne raise grip clutch brush stroke bruise wound
transitive: bite/bit/bitten wring/wrung/wrung behold/beheld/beheld

[home]
count: *door *window *house *room *key *threshold bed table chair kitchen wall roof floor stair cup
count: bowl spoon plate knife/knives kettle blanket pillow mirror porch gate curtain shoe dress
count: shirt pocket box bottle mother father child/children sister brother daughter son family baby
count: school grandmother grandfather wife/wives husband neighbor neighbour phone hall hallway
count: ceiling attic yard fence shelf/shelves drawer stove sink sheet jar basket needle button hat
count: sweater doorway bedroom desk parent aunt uncle church
count mass: home
mass: *bread *sleep tea coffee milk wine sugar soup laundry wool silk breakfast dinner supper butter
mass: rice cotton
adjective: *empty *borrowed *familiar safe clean full tired sleepless dirty cozy
predicative: asleep awake
intransitive: *sleep/slept/slept *rest *knock live lie/lay/lain dwell/dwelt/dwelt
intransitive transitive: *wake/woke/woken open close shut/shut/shut fold enter sweep/swept/swept
intransitive transitive: cook bake knit sew/sewed/sewn pack weave/wove/woven awake/awoke/awoken
transitive: *keep/kept/kept *mend *shelter unlock borrow

[voice]
count: *name *voice *word *letter *echo *bell question answer story poem book page line message
count: signal secret prayer promise whisper lullaby note list number lie radio sentence syllable
count: verse tale title postcard envelope pen melody tune piano violin drum cry call sigh goodbye
count mass: *silence *song sound language truth paper
mass: *static music ink noise laughter news quiet hush poetry speech
adjective: *quiet *unspoken *nameless *wordless silent loud secret true mute honest false
intransitive: *listen *hum talk laugh pray shout scream murmur reply argue vote
intransitive transitive: *answer *whisper *sing/sang/sung *echo speak/spoke/spoken call ask count
intransitive transitive: write/wrote/written read/read/read ring/rang/rung
transitive: *name *repeat spell send/sent/sent erase rename demote confess explain describe define
transitive: translate praise rewrite/rewrote/rewritten overhear/overheard/overheard

[time]
count: *clock *calendar *dream photograph picture end ending beginning past future birthday era
count: instant
count time: *year *hour *century day moment minute second week month season afternoon lifetime
count time: decade
count mass: *memory age history life/lives
count mass time: time
mass: *patience childhood eternity youth
adjective: *old *patient *ancient *late *brief young new early eternal forgotten former final
adjective: previous timeless
intransitive: *wait *linger *dream age last happen pause endure exist continue persist
intransitive transitive: *remember *forget/forgot/forgotten/forgetting end change stop start finish
intransitive transitive: begin/began/begun/beginning survive
transitive: *outlast spend/spent/spent save waste recall

[longing]
count: *ghost *wish *vow friend lover companion twin soul tear grave god king angel gift
count: ferryman/ferrymen ferry underworld dwarf spirit queen crown throne kingdom enemy regret ache
count: burden miracle mystery
count mass: *sorrow *absence love hope fear loss death joy desire pain birth fate doubt
mass: *grief *longing *mercy loneliness solitude tenderness peace faith shame anger wonder beauty
mass: emptiness stillness grace comfort courage pride pity despair freedom luck magic
adjective: *lonely *gentle *strange *stubborn sad happy dear dead beautiful bitter cruel kind
adjective: holy sorry brave proud angry glad shy lovely free beloved precious sacred jealous fierce
adjective: violent indifferent lonesome unloved unknown foolish wise
predicative: afraid
intransitive: *grieve weep/wept/wept cry sigh die belong yearn care matter worry suffer
intransitive transitive: *mourn *forgive/forgave/forgiven
transitive: *miss *love *haunt trust fear hate abandon bless adore envy blame ignore deny deserve
transitive: betray forsake/forsook/forsaken

[garden]
count: *seed *root *garden *orchard *moth *wing *field flower tree leaf/leaves rose branch forest
count: petal thorn apple plum peach lemon orange weed meadow bird feather nest crow sparrow owl dog
count: cat horse wolf/wolves fox bee whale fish/fish deer/deer animal egg oak pine willow birch lily
count: violet vine blossom bud stem cherry pear berry grape fern butterfly spider snake mouse/mice
count: rabbit bear swan gull heron dove harvest farm stick sting
count mass time: *summer spring autumn
mass: *moss *honey *pollen grass fruit wood soil wheat ivy lavender
adjective: *green *wild *sweet ripe fresh brown purple pink violet rotten tangled
intransitive: *bloom *ripen wither blossom fly/flew/flown howl bark flutter rustle perch rot
intransitive transitive: *gather *scatter grow/grew/grown unfold spread/spread/spread stretch
transitive: *plant *tend pick feed/fed/fed cut/cut/cut sow/sowed/sown mow/mowed/mown
transitive: strew/strewed/strewn outgrow/outgrew/outgrown overgrow/overgrew/overgrown

# These words carry no image, so Charon doesn't echo them.
[]
count: thing way part piece half/halves kind shape size point reason other self/selves mind man/men
count: woman/women person/people girl boy thought idea game war hole top bottom middle fact sake
count: rumor handful form pattern object rule law chance choice mistake sign view job price
count: scientist human creature owner commoner deal breed fling sling
count mass: work matter habit speed
mass: company harm heart nature power art money spit stink
adjective: good better best bad worse worst big great large huge short tall low first last next
adjective: ninth only own same other whole different real right wrong sure certain enough
adjective: simple perfect ordinary poor rich easy ready single sudden thick tight loose inner second
adjective: third human common special important impossible possible useless careful fine mere lesser
adjective: minor
predicative: alone
collective: dead
intransitive: go/went/gone come/came/come stay remain think/thought/thought hope wish wonder work
intransitive: appear depend agree decide
intransitive transitive: know/knew/known see/saw/seen hear/heard/heard learn try believe play help
intransitive transitive: understand/understood/understood fail win/won/won fight/fought/fought
intransitive transitive: notice choose/chose/chosen
transitive: make/made/made take/took/taken get/got/gotten give/gave/given put/put/put set/set/set
transitive: bring/brought/brought say/said/said tell/told/told feel/felt/felt want need like use
transitive: become/became/become mean/meant/meant show/showed/shown teach/taught/taught share offer
transitive: lay/laid/laid buy/bought/bought sell/sold/sold pay/paid/paid own owe kill imagine
transitive: lend/lent/lent lead/led/led steal/stole/stolen tear/tore/torn promise trace mark ferry
transitive: mistake/mistook/mistaken allow accept create contain include expect consider recognize
transitive: replace remove reveal protect claim place remind
linking: seem stay remain look sound go/went/gone
becoming: become/became/become grow/grew/grown feel/felt/felt turn get/got/gotten
giving: give/gave/given tell/told/told call name bring/brought/brought send/sent/sent owe offer
giving: show/showed/shown teach/taught/taught lend/lent/lent make/made/made
saying: know/knew/known say/said/said think/thought/thought believe hope wish swear/swore/sworn
saying: pretend imagine
wanting: want need try learn long seem mean/meant/meant refuse promise use hope wish
wanting: begin/began/begun/beginning forget/forgot/forgotten/forgetting decide dare
letting: let/let/let make/made/made watch hear/heard/heard see/saw/seen feel/felt/felt help
continuing: keep/kept/kept stop start begin/began/begun/beginning

# A taught verb's form goes by its ending, so every irregular verb belongs in this file.
intransitive: spring/sprang/sprung stink/stank/stunk strive/strove/striven disagree lean/leant/leant
intransitive: dream/dreamt/dreamt
intransitive transitive: breed/bred/bred deal/dealt/dealt stick/stuck/stuck spoil
intransitive transitive: unwind/unwound/unwound burn/burnt/burnt learn/learnt/learnt
intransitive transitive: smell/smelt/smelt spill/spilt/spilt spoil/spoilt/spoilt
transitive: befall/befell/befallen forbid/forbade/forbidden/forbidding foresee/foresaw/foreseen free
transitive: foretell/foretold/foretold mislead/misled/misled overcome/overcame/overcome
transitive: overthrow/overthrew/overthrown shear/sheared/shorn slay/slew/slain smite/smote/smitten
transitive: spell/spelt/spelt string/strung/strung unbind/unbound/unbound undo/undid/undone
transitive: undertake/undertook/undertaken uphold/upheld/upheld withhold/withheld/withheld
transitive: withstand/withstood/withstood
