// A calculation exactly as it was typed, which may be unfinished or wrong.
import ../formula/evaluate { Angles }
import ../formula/parse { measurement_names, parse }
import ../rules/rounding { Figures }

// `readings` are kept so that more can be added to an average. No result depends on them.
pub data Entry { value: Text = "", uncertainty: Text = "", unit: Text = "", readings: Text = "" }

// A correlation between the measurements that have these names.
pub data Link { first: Text, second: Text, coefficient: Text = "0" }

// Entries and links outlast their names' place in the formula, so that editing it loses nothing.
pub data Sheet {
  formula: Text = "",
  unit: Text = "",
  angles: Angles = :radians,
  entries: Map<Text, Entry> = Map(),
  links: List<Link> = [],
  target: Text = "",
  figures: Figures = 2,
  converts_units: Bool = false,  // Work that was saved or shared without this has only labels.
}

pub fn Sheet.blank() -> Sheet { Sheet { converts_units: true } }

pub fn Sheet.names(self) -> List<Text> { measurement_names(@formula) }

pub fn Sheet.result_name(self) -> Text? {
  (parse(@formula).result) catch _ { none }
}

pub fn Sheet.entry(self, name: Str) -> Entry { @entries.get(name) else Entry {} }

pub fn Link.title(self) -> Text { "{@first} with {@second}" }

fn Link.joins(self, a: Str, b: Str) -> Bool {
  (@first == a and @second == b) or (@first == b and @second == a)
}

// Every pair of the formula's measurements, once each.
fn Sheet.possible_links(self) -> List<Link> {
  names = @names()
  var links = List<Link>()
  for i, first in names {
    for second in names[i + 1..] { links.push(Link { first, second }) }
  }

  links
}

// The links that count. No pair has two, and none joins a name to itself or to one that has gone.
pub fn Sheet.active_links(self) -> List<Link> {
  @possible_links()
    .filter_map(pair => @links.first_where(link => link.joins(pair.first, pair.second)))
}

pub fn Sheet.missing_links(self) -> List<Link> {
  @possible_links().filter(pair => not @links.any(link => link.joins(pair.first, pair.second)))
}

pub fn Sheet.remove_link(edit self, pair: Link) {
  @links.retain(link => not link.joins(pair.first, pair.second))
}

pub fn Sheet.set_link(edit self, link: Link) {
  @remove_link(link)
  @links.push(link)
}
