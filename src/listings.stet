// The names of recordings and countries. Each has just one accepted spelling, since a renewal that
// was spelled differently from its license wouldn't stop the withdrawal.
import bytes { Bytes }
import system

// A recording's ISRC.
pub type Recording = Text where is_isrc(it), "must be an ISRC with no hyphens, as in GBAYE2700001"

pub type Country = Text where countries.has(it), "must be an ISO 3166 country code, as in GB"

// One recording in one country, which is the unit that's withdrawn and reinstated.
pub data Listing { recording: Recording, country: Country }
pub Listing is Bytes

pub Listing is Shown {
  fn text(self) -> LogLine { system.unquoted_line("{@recording} in {@country}") }
}

fn is_isrc(text: Str) -> Bool {
  text.size == 12
    and text.bytes[..5].all(c => c is 'A'..='Z' | '0'..='9')
    and text.bytes[5..].all(c => c is '0'..='9')
}

const countries: Set<Text> = Set.of(country_codes.words().map(code => copy code))

// ISO 3166-1, and XK, which stores use for Kosovo.
const country_codes = """
  AD AE AF AG AI AL AM AO AQ AR AS AT AU AW AX AZ BA BB BD BE BF BG BH BI BJ BL BM BN BO BQ
  BR BS BT BV BW BY BZ CA CC CD CF CG CH CI CK CL CM CN CO CR CU CV CW CX CY CZ DE DJ DK DM
  DO DZ EC EE EG EH ER ES ET FI FJ FK FM FO FR GA GB GD GE GF GG GH GI GL GM GN GP GQ GR GS
  GT GU GW GY HK HM HN HR HT HU ID IE IL IM IN IO IQ IR IS IT JE JM JO JP KE KG KH KI KM KN
  KP KR KW KY KZ LA LB LC LI LK LR LS LT LU LV LY MA MC MD ME MF MG MH MK ML MM MN MO MP MQ
  MR MS MT MU MV MW MX MY MZ NA NC NE NF NG NI NL NO NP NR NU NZ OM PA PE PF PG PH PK PL PM
  PN PR PS PT PW PY QA RE RO RS RU RW SA SB SC SD SE SG SH SI SJ SK SL SM SN SO SR SS ST SV
  SX SY SZ TC TD TF TG TH TJ TK TL TM TN TO TR TT TV TW TZ UA UG UM US UY UZ VA VC VE VG VI
  VN VU WF WS XK YE YT ZA ZM ZW
  """
