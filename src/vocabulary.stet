// Every word that the program knows, so this is the one place to add a language. Each entry is in
// lower case, and is one word unless its list says otherwise. An entry of several words has
// underscores in place of its spaces and periods. In `places`, `unknown_publisher`, `no_date` and
// `note_openers`, it can have up to three.

fn list_of(entries: Str) -> Set<Text> { Set.of(entries.words().map(entry => "{entry}")) }

pub const articles = list_of("a an the")

// The words that can start a subtitle, though they're as short as a code: "JFK:A life".
pub const phrase_openers = articles.union(list_of("i"))

pub const roles = list_of("""
  by with edited ed editor editors translated trans tr illustrated illustrations compiled selected
  written adapted retold revised introduction foreword preface photographs
  von herausgegeben hrsg übersetzt par traduit édité por traducido
  """)

// What comes between a kind of work and a name, as in "wood engravings by".
pub const credit_words = list_of("by")

// The words in a list of names that have no capital.
pub const name_particles = list_of("and und et y de del della da di du la le van von der den al")

pub const edition_words = list_of("ed edn edition éd édition aufl auflage ausg ausgabe edición")

pub const edition_adjectives = list_of("""
  first second third fourth fifth sixth seventh eighth ninth tenth new rev revised enl enlarged
  corr corrected updated expanded abridged american british english paperback pbk limited special
  nouv nouvelle neue
  """)

// What joins those, as in "Rev. and enl. ed."
pub const edition_conjunctions = list_of("and")

pub const places = list_of("""
  s_l n_p place_of_publication
  amsterdam athens auckland baltimore barcelona basel beijing berkeley berlin bombay boston
  brussels bruxelles budapest buenos_aires cairo calcutta cambridge cape_town chicago cincinnati
  cleveland copenhagen delhi detroit dublin edinburgh englewood_cliffs firenze florence frankfurt
  garden_city geneva genève glasgow hamburg harmondsworth helsinki hoboken hong_kong indianapolis
  istanbul ithaca jerusalem köln lagos leiden leipzig lisboa lisbon london los_angeles madrid
  manchester melbourne méxico mexico milan milano minneapolis montreal montréal moscow moskva
  mumbai münchen munich nairobi new_delhi new_haven new_york oslo ottawa oxford paris philadelphia
  prague praha princeton reading roma rome san_diego san_francisco são_paulo seattle singapore
  st_louis stockholm stuttgart sydney tokyo toronto vancouver vienna warsaw warszawa washington wien
  zürich
  """)

pub const unknown_publisher = list_of("s_n")

pub const publisher_words = list_of("""
  press presses books publisher publishers publishing publications pub publ verlag éditions
  editorial co company inc ltd sons bros brothers
  penguin harper harpercollins macmillan knopf doubleday scribner norton wiley springer routledge
  faber gallimard viking vintage bantam dover longman longmans houghton methuen heinemann
  """)

pub const short_months = list_of("jan feb mar apr jun jul aug sep sept oct nov dec")

pub const months = short_months.union(list_of("""
  january february march april may june july august september october november december
  """))

// What can follow the digits of a day, as in "5th".
pub const ordinal_endings = list_of("st nd rd th")

pub const no_date = list_of("n_d s_d s_a date_of_publication")

pub const before_year =
  list_of("c ca circa copyright between not before after printed").union(months)

// These are abbreviations before a year, and can be ordinary words elsewhere: "The good cop".
pub const year_prefixes = list_of("cop impr pref")

// The initials of "depósito legal", as in "D.L. 1975". Each entry has to be two words.
pub const legal_deposit = list_of("d_l")

// What comes between a misprinted year and the right one, as in "1096 [i.e. 1906]". Each entry has
// to be two words.
pub const corrections = list_of("i_e")

pub const correction_ends =
  Set.of(corrections.map(entry => "{entry.cut('_').1 else panic("it's two words")}"))

// The other words that a date can have, as in "1987 [i.e. 1988]" and "n.d."
pub const in_date = list_of("i e or and to printing n d s a date of publication identified")

// What a book's extent is counted in, as in "300 p."
pub const extent_units = list_of("p pp page pages v vol vols volume volumes leaf leaves sheets")

// What can come before a rough count, as in "(ca. 300 p.)"
pub const approximations = list_of("ca")

// What a book's size is measured in, as in "24 cm".
pub const size_units = list_of("cm mm")

// These are units only with a period, as in "9 in.", since they're ordinary words without one.
pub const size_units_with_period = list_of("in")

// The first word of a note that stays whole, though its parts are typed with dashes.
pub const contents_openers = list_of("contents")

pub const note_openers = contents_openers.union(list_of("""
  includes including bibliography index summary translation originally previous previously reprint
  reprinted first_published based_on cover_title title_from text_in thesis sequel
  """))

// A period after one of these belongs to it.
pub const abbreviations = short_months.union(list_of("""
  ed eds edn éd aufl ausg rev enl corr abr augm repr tr trans comp introd illus ill col al etc
  mr mrs ms dr prof st ste mt ft jr sr co inc ltd bros corp dept univ pub publ assoc soc govt
  pp vol vols no nos pt pts cm mm ca ser pbk hbk bibl port ports facsim facsims diagrs
  mass conn calif pa va md mich minn wis ind tenn tex fla ont eng
  """))
