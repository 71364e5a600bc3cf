// The routers and their check-ins, with a number in place of each name.
import ./rooftops { Rooftop }
import ./slots { Hours }
import ./survey { Survey, are_distinct }

// `links` is sorted.
pub data Node { name: Text, hours: Hours, is_silent: Bool, has_uplink: Bool, links: List<Size> }

// The routers that are in service come first. An outsider is one that's retired or unregistered. It
// may still be relaying, so it gets a number too, but no node. Unregistered ones come last, and may
// share one.
pub type Roster {
  pub readonly survey: ProofOnly<Survey>,
  pub readonly numbers: Map<Text, Size>,
  pub readonly nodes: List<Node>,
  pub readonly registered: Size,
  pub readonly count: Size,  // of all the numbers
}
  claim @nodes.size <= @registered <= @count and is_numbering(@numbers, @registered, @count)
  claim every number, node in @nodes {
    @numbers.get(node.name) == number and node.agrees_with(@survey, @numbers, @registered, @count)
  }
  claim every name: Text {
    if @survey.in_service(name) is not none {
      @numbers.get(name) is some(number) and number < @nodes.size
    }
  }

pub spec fn is_numbering(numbers: Map<Text, Size>, unshared: Int, count: Int) -> Bool {
  every name: Text {
    if numbers.get(name) is some(number) {
      number < count and every other: Text {
        other == name or numbers.get(other) != number or number >= unshared
      }
    }
  }
}

spec fn has_no_shared_number(numbers: Map<Text, Size>) -> Bool {
  is_numbering(numbers, numbers.size, numbers.size)
}

spec fn extends(numbers: Map<Text, Size>, earlier: Map<Text, Size>) -> Bool {
  numbers.size >= earlier.size and every name: Text {
    if earlier.has(name) or (numbers.get(name) is some(number) and number < earlier.size) {
      numbers.get(name) == earlier.get(name)
    }
  }
}

pub spec fn Node.agrees_with(
  self,
  survey: Survey,
  numbers: Map<Text, Size>,
  unshared: Int,
  count: Int,
) -> Bool {
  @is_silent == not survey.is_heard(@name)
    and @has_uplink == survey.reports_uplink(@name)
    and every hour in @hours { survey.accepts(@name, hour) }
    and @links.is_sorted()
    and every link in @links { link < count }
    and every neighbor: Text {
      if survey.reports(@name, neighbor) {
        numbers.get(neighbor) is some(link) and @links.has(link)
      } else {
        not (numbers.get(neighbor) is some(link) and link < unshared and @links.has(link))
      }
    }
}

pub fn Roster.new(rooftops: [(Text, Rooftop)], now: Moment) -> Roster {
  proved require are_distinct(rooftops)
  claim identical(result.survey, Survey { rooftops, now })

  spec survey = Survey { rooftops, now }
  var numbers = Map<Text, Size>(), rows = List<Size>()
  for row, (name, rooftop) in rooftops {
    invariant has_no_shared_number(numbers) and numbers.size == rows.size
    invariant every later in row..rooftops.size { not numbers.has(rooftops[later].0) }
    invariant every number, at in rows {
      at < row and not rooftops[at].1.is_retired and numbers.get(rooftops[at].0) == number
    }

    invariant every at in 0..row { rooftops[at].1.is_retired or numbers.has(rooftops[at].0) }

    if not rooftop.is_retired {
      numbers[name] = rows.size
      rows.push(row)
    }
  }

  spec in_service = numbers
  for (name, _) in rooftops {
    invariant has_no_shared_number(numbers) and extends(numbers, in_service)

    unused = numbers.size
    _ = numbers.get_or_insert(name, unused)
  }

  registered = numbers.size
  var nodes = List<Node>()
  for done, row in rows {
    invariant has_no_shared_number(numbers) and extends(numbers, in_service) and nodes.size == done

    (name, rooftop) = rooftops[row]
    node = Node(name, rooftop, edit numbers, now)

    nodes.push(node)
  }

  Roster { survey: proof_only(survey), count: numbers.size, numbers, nodes, registered }.compacted()
}

// There may be a million unregistered neighbors, which would slow every search. Those that only one
// router reports are all alike, so two of them can stand for the rest. One isn't enough, since a
// backup route may come in by one stranger and go on by another, and backups.stet would take a
// router with a single link for a dead end.
fn Roster.compacted(take self) -> Roster {
  claim identical(result.survey, old @survey)

  if @count == @registered { return self }
  (places, count) = places_for(@nodes, @registered, @count)
  (survey, registered) = (@survey, @registered)
  var numbers = take @numbers, nodes = take @nodes
  spec old_numbers = numbers
  for _, edit number in numbers { number = places[number] }
  prove every name: Text {
    numbers.get(name) == old_numbers.get(name).map(number => places[number])
  }

  for edit node in nodes { node.links = renumbered(node.links, places) }

  Roster { survey, numbers, nodes, registered, count }
}

fn renumbered(links: [Size], places: [Size]) -> List<Size> {
  proved require every link in links { link < places.size }
  claim result.is_sorted() and every link in links { result.has(places[link]) }
  claim every place in result {
    any link in links { places[link] == place }
  }

  var moved = links.map(link => places[link])
  moved.sort()
  moved.dedup()
  moved
}

type Reporters = nobody | one(Size) | several

// Returns each number's new one, and how many there are.
fn places_for(nodes: [Node], registered: Size, count: Size) -> (List<Size>, Size) {
  proved require registered <= count
  claim result.0.size == count and registered <= result.1
  claim every number, place in result.0 {
    place < result.1 and if number < registered { place == number } else { place >= registered }
  }

  var reporters = List.filled(count, Reporters.nobody)
  for near, node in nodes {
    for far in node.links {
      reporters[far] = if reporters[far] is :nobody { :one(near) } else { :several }
    }
  }

  // A router's own neighbors were numbered one after another.
  var places = List<Size>(), used = 0
  for number, own in reporters {
    is_third = number >= registered + 2
      and own is :one(_)
      and reporters[number - 1] == own
      and reporters[number - 2] == own
    if not is_third { used += 1 }
    places.push(used - 1)
  }

  (places, used)
}

fn Node.new(name: Str, rooftop: Rooftop, edit numbers: Map<Text, Size>, now: Moment) -> Node {
  proved require has_no_shared_number(numbers)

  var node = Node {
    name,
    hours: rooftop.accepted_hours(),
    is_silent: rooftop.is_silent(now),
    has_uplink: false,
    links: [],
  }

  if rooftop.last_check_in is some(check_in) {
    node.has_uplink = rooftop.is_gateway and check_in.has_uplink
    node.links = sorted_numbers(check_in.links, edit numbers)
  }

  node
}

// Gives a number to each name that has none.
fn sorted_numbers(names: rooftops.Links, edit numbers: Map<Text, Size>) -> List<Size> {
  proved require has_no_shared_number(numbers)
  claim has_no_shared_number(numbers) and extends(numbers, old numbers)
  claim result.is_sorted() and every link in result { link < numbers.size }
  claim every name: Text {
    (any each in names { each == name }) == (numbers.get(name) is some(link) and result.has(link))
  }

  var links = List<Size>()
  for done, name in names {
    invariant has_no_shared_number(numbers) and extends(numbers, old numbers) and links.size == done
    invariant every at in 0..done { numbers.get(names[at]) == links[at] }

    unused = numbers.size
    links.push(numbers.get_or_insert(name, unused))
  }

  links.sort()
  links
}

pub fn Node.reports(self, number: Size) -> Bool {
  claim if @links.is_sorted() { result == @links.has(number) }

  @links.get(@links.partition_point(link => link < number)) == number
}

pub fn Roster.has_node(self, name: Str) -> Bool {
  @numbers.get(name) is some(number) and not @is_outsider(number)
}

pub fn Roster.is_outsider(self, number: Size) -> Bool { number >= @nodes.size }

pub fn Roster.is_beside_outsider(self, node: Node) -> Bool {
  node.links.any(link => @is_outsider(link))
}
