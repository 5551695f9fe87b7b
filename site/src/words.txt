# The built-in words. Each line is a family: all the words that share one ending.
# Words after a bar are rare. A player may use them, but no page depends on one.
# When you add a family, try all 26 letters on it, so that no real word is turned down.

# Endings that begin with R
brain drain grain train
brave crave grave | drave trave
brace grace trace
crack track | brack frack wrack
craft draft graft | kraft
frail grail trail | brail drail
brake drake | crake
cramp tramp | gramp
brand grand
crank drank frank prank | brank trank
brash crash trash
brass crass grass | frass
crate grate irate | orate prate urate
brawl crawl drawl trawl
brawn drawn prawn
craze graze | braze
bread dread tread | oread
cream dream | bream
breed creed freed greed | dreed treed
dress press | cress tress
crest wrest | drest prest
bride pride | gride
cried dried fried pried tried | wried
brief grief
drill frill grill trill | brill krill prill
crime grime prime
brink drink | prink
gripe tripe | cripe
brisk frisk
broom groom | vroom
brook crook
brown crown drown frown grown
brow crow grow prow | arow frow trow vrow
brush crush
crust trust
drove grove prove trove
arose prose | brose erose
crone drone prone | irone krone trone
crop drop prop
brim grim prim trim | crim
bray fray gray pray tray | cray dray
crab drab grab
cram gram pram tram | dram
brag crag drag | frag
brew crew drew grew
free tree | bree dree gree
arid grid | irid
grit writ | brit crit frit
prod trod
bright fright | aright wright
crumble grumble | drumble
crumpet trumpet
drench trench wrench | french
breach preach
break creak freak wreak
great treat
droll troll
cross gross | dross
broth froth | troth wroth
around ground
grout trout
growl prowl
crude prude
cruel gruel
drunk trunk | crunk
brunch crunch
drudge grudge trudge
bridge fridge
bring wring
cringe fringe
trite write
grade trade | irade
braise praise | fraise
prickle trickle | brickle
droop troop
green preen | treen
breeze freeze
crease grease | urease
briar friar
breath wreath

# Endings that begin with L
blow flow glow plow slow | alow
block clock flock
black clack slack | alack flack plack
blade glade | clade
blame flame
bland gland | aland eland
blank clank flank plank | slank
blare flare glare
clash flash slash | plash
elate plate slate | alate blate
blaze glaze
bleat cleat pleat
fleet sleet | gleet
alight blight flight plight slight
blink clink slink | plink
flint glint | clint elint
blip clip flip slip
bloom gloom
bloat float gloat
floss gloss
blot clot plot slot
clove glove
blown clown flown
blower flower glower slower | plower
blue clue flue glue | slue
bluff fluff | sluff
clump plump slump | flump glump
blush flush plush slush
bluster cluster fluster
clay flay play slay
claw flaw slaw | blaw
clap flap slap
clam slam | blam flam glam
blab flab slab
clad glad
clan flan plan | alan elan
flat slat | blat plat
bled fled sled | gled pled
flee glee | alee
blew flew slew | clew plew
blob glob slob
blog clog flog slog | vlog
flop plop slop | clop glop
plug slug | glug
glum plum slum | alum
click flick slick
glide slide | elide
cling fling sling | bling
clung flung slung
clean glean
class glass
plain slain | blain elain
flake slake
plant slant
clatter flatter platter | blatter
clover plover | glover
blood flood
clout flout | glout
plumber slumber | clumber
blunder plunder
clipper flipper slipper
blurry flurry slurry
clutter flutter
pledge sledge | fledge
cloth sloth
alone clone
elope slope
alive olive

# Endings that begin with another consonant
cheat wheat
chip ship whip
chop shop | whop
chose those whose
shorn thorn
there where
then when
chat that what | ghat khat phat
chin shin thin | whin
shine thine whine | chine
chick thick
chief thief
chump thump | whump
chatter shatter
shack whack | thack
shale whale
shank thank
cheer sheer
rhyme thyme | chyme
chase phase
phone shone
shrew threw
shrill thrill
thistle whistle
cheep sheep
swine twine | dwine
swig twig
dwell swell
switch twitch
swirl twirl
sweet tweet
atone stone
knob snob
know snow | enow
knack snack
gnarl snarl
knit unit | snit

# Endings that begin with a vowel
cable fable gable sable table
jacket packet racket | tacket
paddle saddle waddle | daddle faddle raddle
faint paint saint taint
fallow hallow sallow tallow wallow | callow mallow
gamble ramble | wamble
camper damper hamper pamper tamper | vamper
dance lance | hance rance
candle handle | dandle
bangle dangle jangle mangle tangle | fangle wangle
danger hanger manger ranger | banger ganger sanger
banner manner tanner | canner fanner lanner panner vanner wanner
barrow harrow marrow narrow | farrow yarrow
carry marry parry tarry | harry
baste caste haste paste taste waste
batch catch hatch latch match patch watch | natch ratch
battle cattle rattle tattle | pattle wattle
daunt gaunt haunt jaunt taunt | vaunt
cavern tavern
haven raven | daven maven
beach peach reach teach | leach
learn yearn
beast feast least yeast
reason season
feather heather leather weather
heave leave weave | deave reave
hedge ledge wedge | kedge sedge
bellow fellow mellow yellow
belt felt melt pelt welt | celt delt gelt kelt
berry ferry merry | derry jerry kerry perry serry terry
kettle mettle nettle settle | fettle pettle
fiddle middle riddle | diddle piddle widdle
field wield yield | bield
billow pillow willow
dimple pimple simple | rimple wimple
cinch finch pinch winch
jingle mingle single tingle | bingle dingle
dinner sinner winner | ginner pinner tinner
birth girth mirth | firth
lizard wizard | vizard
boast coast roast toast
coach poach roach | loach
locket pocket rocket socket | docket
dodge lodge | bodge podge wodge
follow hollow
fonder ponder wonder yonder | bonder sonder
honey money | boney coney toney
goose loose moose noose | roose
porch torch
borrow sorrow | morrow
forth north worth
lotion motion notion potion
couch pouch touch vouch | mouch
count mount | fount
douse house louse mouse rouse | bouse souse touse youse
mouth south youth | couth routh
cower lower mower power tower | bower dower rower sower vower
bubble rubble | nubble
cuddle huddle muddle puddle | buddle fuddle ruddle
budge fudge judge nudge | pudge
bumble fumble humble jumble mumble rumble tumble
bunch hunch lunch munch punch | dunch
burrow furrow
curse nurse purse | burse
hurtle turtle
bustle hustle rustle | justle
butter cutter gutter mutter putter | nutter
cage page rage sage wage | gage mage
boat coat goat moat | doat
deaf leaf
boil coil foil soil toil | moil noil roil
gift lift rift sift
carp harp tarp warp | larp
dawn fawn lawn pawn yawn | mawn sawn
help kelp yelp
loft soft | coft toft
cord ford lord word | sord
dusk husk musk tusk | busk cusk rusk
gulp pulp
burn turn | curn durn gurn
surf turf
dish fish wish | bish pish
bath math oath path | hath lath rath
both moth | doth goth loth
balm calm palm | halm malm
balk talk walk | calk
milk silk | bilk filk
herb verb | kerb
coin join loin | foin
boom doom loom room zoom | toom
dime lime mime time | rime
life wife | fife rife
cove dove love move wove | hove jove rove
daze gaze haze maze | faze laze raze
bother mother | nother pother tother
fickle pickle sickle tickle | mickle nickle
picket ticket wicket
garden harden warden
carrot parrot | garrot
harsh marsh
barge large | marge parge sarge targe
march parch | larch
cackle tackle | hackle mackle
candy dandy handy sandy | bandy pandy randy
beam seam team | ream
health wealth
heaven leaven
height weight
dense sense tense | cense mense
fence hence pence
nerve serve verve | perve
merge verge | serge
diver giver liver river | aiver fiver wiver
joint point
noise poise | toise
booth tooth | sooth
horse worse | corse gorse morse norse torse
bough cough dough rough tough | hough lough sough
could would | mould
bounce pounce | jounce
build guild
built guilt quilt
guest quest
bunny funny runny sunny | dunny gunny punny tunny
purge surge | gurge
hermit permit
golf wolf | rolf
fennel kennel | vennel
demon lemon
garble marble warble
basket casket gasket
figment pigment
beacon deacon
limber timber

# Endings that accept only one letter
abbey
banquet
bishop
blossom
bronze
castle
chapel
cobweb
crimson
crystal
daisy
desert
dolphin
dragon
dungeon
falcon
fresco
frozen
garlic
ghost
glyph
goblin
griffin
harvest
herald
knight
lantern
legend
meadow
mirror
needle
nutmeg
parsley
phoenix
pilgrim
psalm
purple
quill
radish
rhubarb
scribe
scroll
silver
sparrow
spider
thimble
throne
trellis
tulip
turnip
vellum
velvet
violet
walnut
window
wisdom
wyvern
