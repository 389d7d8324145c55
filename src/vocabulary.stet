// The words that hint at a field. Each is in lower case, and a name of several words has
// underscores in place of its spaces and periods.
import ./words { vocabulary }

pub const articles = vocabulary("a an the")

pub const roles = vocabulary("""
  by with edited ed editor editors translated trans tr illustrated illustrations compiled selected
  written adapted retold revised introduction foreword preface photographs
  von herausgegeben hrsg übersetzt par traduit édité por traducido
  """)

// The words in a list of names that have no capital.
pub const name_particles = vocabulary("and und et y de del della da di du la le van von der den al")

pub const edition_words = vocabulary("ed edn edition éd édition aufl auflage ausg ausgabe edición")

pub const edition_adjectives = vocabulary("""
  first second third fourth fifth sixth seventh eighth ninth tenth new rev revised enl enlarged
  corr corrected updated expanded abridged american british english paperback pbk limited special
  nouv nouvelle neue
  """)

pub const places = vocabulary("""
  s_l n_p place_of_publication
  amsterdam athens auckland baltimore barcelona basel beijing berkeley berlin bombay boston
  brussels bruxelles budapest buenos_aires cairo calcutta cambridge cape_town chicago cincinnati
  cleveland copenhagen delhi detroit dublin edinburgh englewood_cliffs firenze florence frankfurt
  garden_city geneva genève glasgow hamburg harmondsworth helsinki hoboken hong_kong indianapolis
  istanbul ithaca jerusalem köln lagos leiden leipzig lisboa lisbon london los_angeles madrid
  manchester melbourne méxico mexico milan milano minneapolis montreal montréal moscow moskva
  mumbai münchen munich nairobi new_delhi new_haven new_york oslo ottawa oxford paris philadelphia
  prague praha princeton reading roma rome san_diego san_francisco são_paulo seattle singapore
  st_louis stockholm stuttgart sydney tokyo toronto vancouver vienna warsaw warszawa washington wien
  zürich
  """)

pub const unknown_publisher = vocabulary("s_n")

pub const publisher_words = vocabulary("""
  press presses books publisher publishers publishing publications pub publ verlag éditions
  editorial co company inc ltd sons bros brothers
  penguin harper harpercollins macmillan knopf doubleday scribner norton wiley springer routledge
  faber gallimard viking vintage bantam dover longman longmans houghton methuen heinemann
  """)

pub const no_date = vocabulary("n_d s_d s_a date_of_publication")

pub const before_year =
  vocabulary("c ca circa copyright between not before after printed").union(words.months)

// These are abbreviations before a year, and can be ordinary words elsewhere: "The good cop".
pub const year_prefixes = vocabulary("cop impr pref")

// The initials of "depósito legal", as in "D.L. 1975". Each entry has to be two words.
pub const legal_deposit = vocabulary("d_l")

// What comes between a misprinted year and the right one, as in "1096 [i.e. 1906]". Each entry has
// to be two words.
pub const corrections = vocabulary("i_e")

pub const correction_ends =
  Set.of(corrections.map(entry => "{entry.cut('_').1 else panic("it's two words")}"))

// The other words that a date can have, as in "1987 [i.e. 1988]" and "n.d."
pub const in_date = vocabulary("i e or and to printing n d s a date of publication identified")

pub const units = vocabulary("p pp page pages v vol vols volume volumes leaf leaves sheets")

pub const note_openers = vocabulary("""
  includes including bibliography index contents summary translation originally previous
  previously reprint reprinted first_published based_on cover_title title_from text_in thesis
  sequel
  """)
