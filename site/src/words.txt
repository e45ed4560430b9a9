able about above accept ace ache acid acorn acre across act action active actor add admire admit
adobe adore adult adventure advice afar afraid after afternoon again age agent agile ago agree ahead
aid aim air airy aisle alarm album alert algae alibi alien alike alive all alley allow alloy ally
almanac almond almost aloe aloft alone along aloud alphabet alpine already also altar alter always
amaze amber amble amid ammonia among amount amphora ample amulet amuse anchor ancient and angel
anger angle angry animal ankle answer ant antelope anthem antique antler anvil any anything apart
ape apple apply apricot april apron apt aqua arc arch archer architecture arctic are area arena
argue arid arise ark arm armchair armor army aroma around arrive arrow art artichoke artist ash
ashore aside ask asleep aspen aster astronomy ate atlas atmosphere atom attic auburn august aunt
author autumn avenue avid avocado avoid awake award aware away awe awful awkward awning axe axis
axle azure

baby back bacon bad badge badger bag bagel bait bake baker bakery balance balcony bald bale ball
ballad ballet balloon balm bamboo banana band banjo bank banner banquet bar barber bare barge bark
barley barn barrel base basic basil basin bask basket bass bat batch bath baton battle bay bazaar
beach beacon bead beak beaker beam bean bear beard beast beat beautiful beauty beaver because become
bed bee beech beef beehive been beer beet beetle before beg begin behind being belief believe bell
belly belong below belt bench bend beneath bent berry beside best bet better between beyond bib
bicycle bid big bike bill billow bin bind birch bird birth birthday biscuit bison bisque bit bite
bitter black blackberry blackbird blade blame bland blank blanket blast blaze bleak blend bless blew
blimp blind blink bliss blizzard blob block blood bloom blossom blot blow blue bluebell blueberry
bluff blunt blur blush boar board boast boat bob body bog boil bold bolt bond bone bonfire bonnet
bonus book boom boomerang boost boot booth border bore born borrow boss both bottle bottom bough
boulder bounce bound bouquet bow bowl box boy brace bracelet braid brain brake bramble bran branch
brand brass brave bread break breakfast breath breathe breeze brew brick bride bridge brief bright
brilliant brim brine bring brisk brittle broad broke bronze brook broom broth brother brow brown
brush bubble bucket buckle bud budge buffalo bug bugle build built bulb bulge bulk bull bumblebee
bump bun bunch bundle bunny buoy burn burnish burrow burst bury bus bush busy but butter buttercup
butterfly butterscotch button buy buzz bye

cab cabbage cabin cable cactus cafe cage cake calendar calf call calm came camel camera camp
campfire can canal candle candy cane canoe canopy canvas canyon cap cape captain car caramel caravan
card care careful cargo carol carp carpet carrot carry cart carve cascade case cash cask cast castle
cat catch caterpillar cathedral cattle cauldron cause cave cedar ceiling celadon celebrate celery
cell cellar cello cent center ceramic chain chair chalice chalk champion chance change chant chapel
chapter charcoal charge charm chart chase chat cheap check cheek cheer cheese cheeseburger chef
cherry chess chest chestnut chew chick chicken chief child chili chill chime chimney chin china chip
chirp chisel chive chocolate choice choir choose chop chord chorus chum chunk churn cider cinder
cinema cinnamon circle circus citrus city civic civil claim clam clamp clan clap clasp class claw
clay clean clear clerk clever click cliff climb cling clinic clip cloak clock clog close cloth cloud
clove clover clown club clue clump clumsy coach coal coast coat cobalt cobweb cocoa coconut cod code
coffee cog coil coin cold collar color colt column comb come comet comfort comic comma common
compass concert cone construction conversation cook cookie cool copper copy coral cord core cork
corn corner cosmos cost cot cottage cotton couch cough could count country courage course court
cousin cove cover cow cozy crab crack crackle cradle craft cram crane crash crate crater crawl
crayon crazy cream create creek creep crescent crest crew crib cricket crimson crisp crock crocodile
crocus crop cross crow crowd crown crumb crumble crunch crush crust cry crystal cub cube cucumber
cue cuff cup cupboard curb cure curious curl curry curtain curve cushion custard cut cute cycle
cymbal

dab dad daffodil daily dairy daisy dale dam damp dance dandelion danger dare dark dart dash date
daughter dawn day daydream daylight dazzle deal dear debt decide deck deed deep deer delicate
delight dell delta den denim dense dent depth desert design desk dew dial diamond diary dice did dig
dill dim dime dimple dine dinner dinosaur dip dirt disc discover dish distance ditch dive dizzy dock
doctor dodge doe does dog doll dolphin dome domino done donkey doodle door dose dot double doubt
dough dove down doze dozen draft drag dragon dragonfly drain drama drank draw drawer dream dress
drew drift driftwood drill drink drip drive drizzle drop drove drum dry duck due duet dug dull
dumpling dune during dusk dust duty dwarf dwell dye

each eager eagle ear early earn earth earthenware ease easel east easy eat ebb ebony echo eclipse
edge edit eel effort egg eight either elbow elder elegant elephant eleven elf elite elk elm else
ember emblem embrace emerald empire empty emu enamel encyclopedia end energy engine enjoy enough
enter entry envelope envy epic equal era erase error escape essay eve even evening event ever
evergreen every everything evil ewe ewer exact exam example exile exist exit explore extra eye

fable fabric face fact fade fail faint fair fairy faith fake falcon fall false fame family famous
fan fancy fang far fare farm farmer fast fat fate father fault favor fawn fear feast feather fed fee
feed feel feet fell fellow felt fence fennel fern ferry festival fetch fever few fib fiddle field
fierce fiery fifteen fifth fifty fig fight figure file fill film filter fin final finch find fine
finger finish fir fire firefly fireplace firm first fish fist fit five fix fizz fjord flag flail
flair flake flame flamingo flap flare flash flask flat flavor flaw flax flea fleck fled fleece fleet
flew flex flick flicker flight fling flint flip flit float flock flood floor flour flow flower fluff
fluid flute flutter flux fly foal foam focus foe fog foil fold folk follow fond font food fool foot
for force ford forest forever forge forget fork form fort fortune forty forward fossil found
fountain four fowl fox fragile frail frame free freeze fresh fret friday friend friendship frill
frog from front frost frown froze fruit fry fudge fuel full fume fun fund funny fur furnace fuse
fuss future fuzzy

gain galaxy gale gallery gallop game gang gap garage garden garlic garnet gas gasp gate gather gave
gaze gear gecko geese gem gentle get geyser ghost giant gift gig giggle gild gill gilt gin ginger
gingerbread giraffe girl give glacier glad glade glance glare glass glaze gleam glee glen glide
glimmer glint glitter globe gloom glory gloss glove glow glowworm glue glum gnat gnaw gnome goal
goat goblet goblin gold golden goldfish golf gondola gone gong good goodbye goose gorge gorilla got
gourd gown grab grace grade grain gram grand grandmother granite grant grape graph grasp grass
grasshopper grate gravel gravity gravy gray graze great green greenhouse greet grew grid grief grill
grim grin grind grip grit groan grog groom groove ground group grove grow growl grown grub guard
guess guest guide guild guitar gulf gull gulp gum gumbo gust gut guy gym

habit had hail hair half hall halo halt ham hamlet hammer hammock hand handkerchief handle handmade
hang happen happy harbor hard hare harm harmony harp harvest has haste hat hatch hate haul have
haven hawk hay haze hazel head headquarters heal health heap hear heard heart hearth heat heather
heaven heavy hedge hedgehog heel height held helix hello helm helmet help hem hemp hen her herb herd
here hero heron hey hid hidden hide high hike hill hilly hilt him hinge hint hip hippo hippopotamus
hire his hiss history hit hive hobby hog hold hole holiday hollow holly home homeward honest honey
honeycomb hood hoof hook hoop hoot hop hope horizon horn horse hose host hot hotel hound hour house
hover how howl hub hue hug huge hull hum human humble humid hummingbird humor hump hundred hung
hungry hunt hurry hurt hush husk hut hymn

ice icicle icing icon icy idea ideal idle idol idyll igloo ill illicit illuminate illustration image
imagine imitate immense imp inch index indigo infinite infinity initial ink inlet inn inner input
insect inside instrument into invent invisible invite iris iron island isle itch item its itself
ivory ivy

jab jacket jade jaguar jail jam jar jasmine jaw jay jazz jeans jelly jellyfish jest jet jetty jewel
jiffy jig jigsaw jilt jingle job jog join joint joke jolly jolt jot journal journey joy judge jug
juggle juice juicy july jumble jumbo jump june jungle juniper junk jury just jut

kale kaleidoscope kangaroo kaolin kayak keel keen keep keg kelp kept kettle key kick kid kiln kilo
kilt kin kind kindle king kingdom kingfisher kiss kit kitchen kite kitten kitty kiwi knack knead
knee kneel knew knife knight knit knob knock knoll knot know known koala

lab label labyrinth lace lack lad ladder ladle lady lag lagoon laid lair lake lamb lamp lance land
lane language lantern lap larch large lark laser last latch late later lattice laugh launch laurel
lava lavender law lawn lay layer lazy lead leaf leak lean leap learn least leather leave led ledge
leek left leg legend lemon lemonade lemur lend length lens lentil leopard less lesson let letter
lettuce level lever liberty library lick lid lie life lift light lighthouse lightning like lilac
lilt lily limb lime limit limp line linen link lint lion lip liquid list listen lit little live
lively lizard llama load loaf loam loan lobby lobster local lock lodge loft lofty log logic lone
long look loom loop loose lopsided lord lose loss lost lot lotus loud love lovely low loyal luck
lucky lull lullaby lumber lump lunar lunch lung lure lush luster lute lynx lyric

machine mad madam made magic magma magnet magnificent magnolia magpie maid mail main maize major
make male mall mallet malt mamba mambo mammal mammoth man mane mango manner manor mantle many map
maple marble march mare margin marigold marine mark market marmalade marmot marrow marry marsh
marshmallow mash mask mason mass mast master masterpiece mat match mate math matter maximum may
maybe mayor maze meadow meal mean measure meat medal medium meek meet mellow melody melon melt
member memo memory men mend menu meow mercy merge merit mermaid merry mesa mesh mess met metal
meteor meter mice middle midnight midsummer might mild mile milk mill millet million mime mimic mind
mine mineral mingle minimum mink minnow minor mint minus minute miracle mirror mirth miss mist misty
mitt mitten mix moan moat mob mock mode model modern moist mold mole mom moment momentum monday
money monk monkey monsoon monster month moo mood moon moonbeam moonlight moor moose mop moral more
morning morrow mosaic moss most moth mother motion motor motto mound mount mountain mouse mouth move
movie mow much mud muddy muffin mug mulberry mule mumble mummy munch mural murmur muse museum mush
mushroom music musk must mustard mute myself mystery myth

nag nail name nap napkin narrow nation native nature navy near neat neck nectar need needle neighbor
neighborhood neon nerve nest net nettle never new news newt next nib nibble nice niche nickel niece
nifty night nightingale nil nimble nine nip noble nobody nod noise nomad none noodle nook noon nor
normal north nose not notch note notebook nothing notice noun novel now nudge numb number nun nurse
nut nutmeg

oak oar oasis oat oath obey object oboe observatory ocean ochre octave octopus odd ode off offer
office often ogre oil oily okay old olive omelet omen omit once one onion only onward onyx ooze opal
open opera opposite opt orange orb orbit orchard orchestra orchid order ore organ origami ornament
other otter ounce our out outer outside oval oven over owe owl own oxen oxide oyster

pace pack pad paddle page pagoda paid pail pain paint pair pal palace pale palm pan pancake panda
pane panel pansy pantry paper parade parcel parent park parrot parsley part party pass past pasta
paste pastry pat patch path patience patio pattern pause pave paw pawn pay pea peace peach peacock
peak peanut pear pearl peat pebble pecan peck pedal peel peep peer peg pelican pen pencil penguin
penny peony people pepper peppermint perch perfect perfume person pet petal pew pewter phase phone
photo photographer piano pick pickle picnic picture pie piece pier pig pigeon pigment pike pile
pilgrim pill pillar pillow pilot pin pinch pine pineapple pink pint pinwheel pip pipe pirate pit
pitch pitcher pity pivot pixel pixie pizza place plaid plain plait plan plane planet plank plant
plate platter play plaza please pleat plenty plinth plot plow pluck plug plum plumb plume plump
plunge plus plush ply pocket pod poem poet poetry point poise poke polar pole polish polite polka
pollen pomegranate pond ponder pony pool poor pop poplar poppy porcelain porch pork porridge port
pose post pot potato potion potter pottery pouch pound pour powder power prairie praise prank prawn
pray present press pretty pretzel prey price pride prime primrose prince print prism prize problem
promise prop prose proud prove prune pub pudding puddle puff puffin pull pulp pulse puma pump
pumpkin pun punch pup pupil puppet puppy pure purple purr purse push put putty puzzle pyramid

quack quail quaint quake quality quarry quart quarter quartz quay queen quench query quest question
queue quick quiet quill quilt quince quip quirk quit quite quiver quiz quote

rabbit raccoon race rack radar radio radish raft rag rage raid rail rain rainbow raise raisin rake
raku rally ram ramble ramp ran ranch random rang range rank rap rapid rare raspberry rat rate rather
rattle raven raw ray razor reach read ready real realm reap rear reason rebel recipe record red reed
reef reel refrigerator relax relic rely remember rent repeat reply rest return rhino rhubarb rhyme
rhythm rib ribbon rice rich rid riddle ride ridge rift rig right rigid rill rim rind ring rink rinse
rip ripe ripple rise risk ritual rival river road roam roar roast rob robe robin robot rock rocket
rod rode role roll roof rook room roost root rope rose rosemary rosy rot rotate rough round route
rove row rowan royal rub rubber ruby rudder rude rug ruin rule rum rumble rumor run rune rung rural
rush rust rustic rustle rut rye

sack sad saddle safe saffron sag saga sage said sail sailor saint sake salad salamander sale salmon
salt same sample sand sandal sandwich sang sank sap sapling sapphire sash sat satin saturday sauce
saucer save saw say scale scallop scan scar scare scarf scarlet scatter scene scent school science
scone scoop score scout scrap scrape scratch scream screen screw scribble scroll scrub sculpt
sculpture sea seal seam search seashell season seat seaweed second secret see seed seek seem seen
seesaw self sell send sense sent sepia serene serve set settle seven sew shade shadow shake shale
shall shallow shame shape shard share shark sharp shave shawl she shed sheen sheep sheer sheet shelf
shell shelter shield shift shimmer shin shine shiny ship shirt shiver shock shoe shone shook shoot
shop shore short shot should shoulder shout shovel show shower shrimp shrine shrink shrub shrug shut
shy sick side sieve sift sigh sight sign signal silence silent silk silky sill silly silo silt
silver simmer simple since sing single sink sip sir sister sit site six size skate sketch ski skid
skiff skill skim skin skip skirt skull skunk sky skylight slab slam slant slap slate sled sleek
sleep sleet sleeve slender slept slice slick slid slide slight slim slime sling slip slit sliver
slope slot sloth slow slug slumber slump sly small smart smash smell smile smith smog smoke smooth
smudge snack snail snake snap sneak sneeze sniff snip snore snow snowflake snowman snug soak soap
soar sob sock sod soda sofa soft soil solar sold sole solid solo solve some something son song
sonnet soon soot sore sorrow sorry sort soul sound soup sour south sow soy spa space spade span
spare spark sparkle sparrow speak spear special speck speed spell spend spent sphere sphinx spice
spider spike spill spilt spin spindle spine spiral spire spirit splash splendid split spoil spoke
sponge spool spoon sport spot spout spray spread sprig spring sprint sprout spruce spun spur spy
square squash squeak squeeze squid squirrel stable stack staff stag stage stain stair stake stale
stalk stall stamp stand star stare starfish starlight start state station statue stay steady steak
steal steam steel steep steer stem step stew stick stiff stile still stilt sting stir stitch stock
stomp stone stoneware stood stool stop store stork storm story stout stove straight strange strap
straw strawberries strawberry stray stream street stretch stride strike string strip stripe stroke
stroll strong strum stub stuck studio study stuff stump sturdy style such suede sugar suit sulk sum
summer summit sun sunbeam sunday sunflower sung sunk sunny sunrise sunset sunshine super supper sure
surf surprise swallow swam swamp swan swap swarm sway sweat sweep sweet swell swept swift swim swing
swirl switch swoop sword swum sycamore syllable symbol symmetry symphony syrup system

tab table tack taco tadpole tag tail tailor take tale talent talk tall tally tambourine tame tan
tangerine tangle tango tank tap tape taper tapestry tar target tart task taste taut tavern tax taxi
tea teach teacup teak teal team teapot tear tease teeth telescope tell temper temple tempo ten tend
tender tennis tent term tern terrace terracotta test text than thank that thatch thaw the their them
theme then there thermometer these they thick thief thimble thin thing think third thirst thirty
this thistle thorn those though thought thousand thread three threw thrill thrive throat throne
through throw thrown thrush thud thumb thump thunder thunderstorm thursday thyme tick ticket tickle
tide tidy tie tier tiger tight tile till tilt timber time timid tin tingle tinker tinsel tint tiny
tip tiptoe tire title toad toast today toe toffee tofu together toil token told toll tomato tomb
tomorrow ton tone tongs tongue tonic tonight too took tool toot tooth top topaz topic topple torch
tore torn tortoise toss total tote totem toucan touch tough tour tow toward towel tower town toy
trace track trade trail train trait tram trap travel tray tread treasure treat tree trek trellis
tremble trend trial triangle tribe trick tried trifle trill trim trio trip troll troop trophy trot
trouble trout trowel truce truck true truffle truly trumpet trunk trust truth try tub tuba tube tuck
tuesday tuft tug tulip tumble tuna tundra tune tunic tunnel turf turkey turn turnip turquoise turtle
tusk tutor tweed twelve twenty twice twig twilight twin twine twinkle twirl twist two type
typewriter

ugly ukulele umber umbrella uncle under undo unfold unicorn union unique unit unite unity universe
unless untie until uphill upon upper upright upset upward urban urge urn use useful usual utility
utter

vague vain vale valid valley value valve van vane vanilla vanish vapor vary vase vast vat vault veer
vegetable veil vein velvet vent verb verge verse very vessel vest vet vex vial vibe victory video
view vigil villa village vim vine vinegar vintage vinyl viola violet violin viper visit vista vital
vivid vocal voice void volcano vole volt volume vote vow vowel voyage

wad waddle wade wafer waffle waft wag wage wagon wail waist wait wake walk wall wallet wallow walnut
walrus waltz wand wander wane want war ward wardrobe ware warm warmth warn warp wary was wash wasp
waste watch water watercolor waterfall watermelon wave wavy wax way weak wealth wear weary weasel
weather weave web wed wedge wednesday wee weed week weep weigh weight weird welcome weld well went
wept were west wet whale wham wharf what wheat wheel wheelbarrow when where which whiff while whim
whimsy whip whirl whirlpool whirlwind whisk whisker whisper whistle white whittle who whole whom
whorl whose why wick wicker wide widow width wife wig wiggle wild wilderness wildflower will willow
wilt wily win wind windmill window windy wine wing wink winner winter wipe wire wiry wisdom wise
wish wisp wit witch with within without witty wizard wobble wobbly woe wok woke wolf woman womb
wombat women won wonder wonderful woo wood wooden woodland woodpecker woodwork wool word wore work
workshop world worm worn worry worse worth would wound wove woven wow wrap wreath wreck wren wrinkle
wrist write writer wrong wrote wry

xenon xylem xylophone

yacht yak yam yank yap yard yarn yarrow yawn year yearn yeast yell yellow yelp yes yesterday yet
yeti yew yield yodel yoga yogurt yoke yolk yonder you young your youth yule yummy

zany zap zeal zebra zen zenith zephyr zero zest zigzag zinc zing zinnia zip zipper zither zodiac
zone zoo zoom zucchini
