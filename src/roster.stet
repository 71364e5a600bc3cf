// The routers and their check-ins, with a number in place of each name.
import ./rooftops { Rooftop }
import ./slots { Hours }
import ./survey { Survey, are_distinct }

// `links` is sorted.
pub data Node { name: Text, hours: Hours, is_silent: Bool, has_uplink: Bool, links: List<Size> }

// The routers that are in service come first. A neighbor that's retired or unregistered may still
// be relaying, so it gets a number too, but no node.
pub type Roster {
  pub readonly survey: ProofOnly<Survey>,
  pub readonly numbers: Map<Text, Size>,
  pub readonly nodes: List<Node>,
}
  claim is_numbering(@numbers) and @nodes.size <= @numbers.size
  claim every number, node in @nodes {
    @numbers.get(node.name) == number and node.agrees_with(@survey, @numbers)
  }
  claim every name: Text {
    if @survey.in_service(name) is not none {
      @numbers.get(name) is some(number) and number < @nodes.size
    }
  }

pub spec fn is_numbering(numbers: Map<Text, Size>) -> Bool {
  every name: Text {
    if numbers.get(name) is some(number) {
      number < numbers.size and every other: Text { other == name or numbers.get(other) != number }
    }
  }
}

spec fn extends(numbers: Map<Text, Size>, earlier: Map<Text, Size>) -> Bool {
  numbers.size >= earlier.size and every name: Text {
    if earlier.has(name) or (numbers.get(name) is some(number) and number < earlier.size) {
      numbers.get(name) == earlier.get(name)
    }
  }
}

pub spec fn Node.agrees_with(self, survey: Survey, numbers: Map<Text, Size>) -> Bool {
  @is_silent == not survey.is_heard(@name)
    and @has_uplink == survey.reports_uplink(@name)
    and every hour in @hours { survey.accepts(@name, hour) }
    and @links.is_sorted()
    and every link in @links { link < numbers.size }
    and every neighbor: Text {
      survey.reports(@name, neighbor) == (numbers.get(neighbor) is some(link) and @links.has(link))
    }
}

pub fn Roster.new(rooftops: [(Text, Rooftop)], now: Moment) -> Roster {
  proved require are_distinct(rooftops)
  claim identical(result.survey, Survey { rooftops, now })

  spec survey = Survey { rooftops, now }
  var numbers = Map<Text, Size>(), rows = List<Size>()
  for row, (name, rooftop) in rooftops {
    invariant is_numbering(numbers) and numbers.size == rows.size
    invariant every later in row..rooftops.size { not numbers.has(rooftops[later].0) }
    invariant every number, at in rows {
      at < row and not rooftops[at].1.is_retired and numbers.get(rooftops[at].0) == number
    }

    invariant every at in 0..row { rooftops[at].1.is_retired or numbers.has(rooftops[at].0) }

    if not rooftop.is_retired {
      numbers[name] = rows.size
      rows.push(row)
    }
  }

  spec in_service = numbers
  var nodes = List<Node>()
  for done, row in rows {
    invariant is_numbering(numbers) and extends(numbers, in_service) and nodes.size == done

    (name, rooftop) = rooftops[row]
    node = Node(name, rooftop, edit numbers, now)

    nodes.push(node)
  }

  Roster { survey: proof_only(survey), numbers, nodes }
}

fn Node.new(name: Str, rooftop: Rooftop, edit numbers: Map<Text, Size>, now: Moment) -> Node {
  proved require is_numbering(numbers)

  var node = Node {
    name,
    hours: rooftop.accepted_hours(),
    is_silent: rooftop.is_silent(now),
    has_uplink: false,
    links: [],
  }

  if rooftop.last_check_in is some(check_in) {
    node.has_uplink = rooftop.is_gateway and check_in.has_uplink
    node.links = sorted_numbers(check_in.links, edit numbers)
  }

  node
}

// Gives a number to each name that has none.
fn sorted_numbers(names: rooftops.Links, edit numbers: Map<Text, Size>) -> List<Size> {
  proved require is_numbering(numbers)
  claim is_numbering(numbers) and extends(numbers, old numbers)
  claim result.is_sorted() and every link in result { link < numbers.size }
  claim every name: Text {
    (any each in names { each == name }) == (numbers.get(name) is some(link) and result.has(link))
  }

  var links = List<Size>()
  for done, name in names {
    invariant is_numbering(numbers) and extends(numbers, old numbers) and links.size == done
    invariant every at in 0..done { numbers.get(names[at]) == links[at] }

    unused = numbers.size
    links.push(numbers.get_or_insert(name, unused))
  }

  links.sort()
  links
}

pub fn Node.reports(self, number: Size) -> Bool {
  claim if @links.is_sorted() { result == @links.has(number) }

  @links.get(@links.partition_point(link => link < number)) == number
}

pub fn Roster.has_node(self, name: Str) -> Bool {
  @numbers.get(name) is some(number) and number < @nodes.size
}
