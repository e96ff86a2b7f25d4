// Lines for Ann to type at Achernar, which make every kind of request and meet every kind of
// refusal. Several scenes share them.
import ../protocol
import ../refusal { Refusal }
import ../stars { Star }

// Her neighbors have the three goods that Achernar lacks, and are 4 or 5 light-years from it.
pub const neighbors: List<Star> = [:hamal, :procyon, :polaris]

// A line, and some of the reply that it should get.
pub type Exchange = (Str, Str)

// These change nothing, so Ann types them every year.
pub const looks: List<Exchange> = [
  ("", "ok, "),
  ("help", "ok, "),
  ("status", "ok, "),
  ("inventions", "ok, "),
  ("telescope", "ok, "),
  ("telescope vega", "ok, "),
  ("telescope achernar", "ok, "),
  ("scores", "ok, "),
  ("chart hamal", "ok, "),
  ("chart vega 400", "ok, "),
  ("ships", "ok, "),
  ("offers", "ok, "),
  ("standing", "ok, "),
  ("routes", "ok, "),
  ("journal", "ok, "),
  ("journal 2", "ok, "),
  ("chart vega 999", "no: year 999 hasn't come yet"),
  ("hlep", "no: that isn't a command"),
  ("invent fire", "no: there's no such invention"),
  ("telescope pluto", "no: there's no such star"),
  ("accept it", "no: that needs a number"),
  ("rename", "no: a name has"),
  ("autobuild maybe", "no: try `autobuild"),
  ("greet vega", "no: a message has"),
  ("offer vega", "no: try `offer"),
  ("ship vega 1 ice", "no: try `ship"),
  ("ship vega for", "no: each side of a trade"),
  ("ship vega 1 tea for 1 ore", "no: the goods are"),
  ("ship vega 0 ice for 1 ore", "no: an amount is"),
  ("standing accept", "no: try `standing"),
  ("standing decline from", "no: `from STAR` comes last"),
  ("standing accept any for any keep 1", "no: `keep` takes"),
  ("route", "no: try `route"),
  ("route any 5 ice for robotics", "no: a route can't trade an invention"),
  ("route any 5 ice for 9 ice", "no: a route trades one good for another"),
  ("route any 5 ice for 9 ore until 1 keep 1", "no: `keep` and `until`"),
]

// She types these in her last year, when five of her neighbors' ships are waiting.
pub const deeds: List<Exchange> = [
  ("build", "which you don't have"),
  ("accept 1", "ok, "),
  ("accept 2", "no: you don't have 999 ice"),
  ("decline 3", "ok, "),
  ("accept 4", "ok, "),
  ("accept 5", "ok, "),
  ("accept 6", "no: no offer with that number"),
  ("decline 99", "no: no offer with that number"),
  ("build", "ok, "),
  ("autobuild on", "ok, "),
  ("invent robotics", "is only invented at ore stars"),
  ("invent ramjets", "which you don't have"),
  ("invent cryonics", "ok, "),
  ("invent cryonics", "no: you already know"),
  ("rename Annville", "ok, "),
  ("greet achernar Hi", "no: that's your own star"),
  ("offer vega fusion for alchemy", "no: you don't have fusion"),
  ("offer vega cryonics for alchemy", "ok, "),
  ("broadcast Hi", "ok, "),
  ("broadcast Hi", "no: you can broadcast again"),
  ("greet vega Hi", "ok, "),
  ("greet sol Hi", "ok, "),
  ("greet hamal Hi", "ok, "),
  ("greet vega Hi", "no: the transmitter"),
  ("ship vega 999 ice for 1 ore", "no: you don't have 999 ice"),
  ("ship vega 1 ice for 1 ore", "ok, "),
  ("ship sol cryonics for 1 ore", "ok, "),
  ("ship hamal 1 ice for fusion", "ok, "),
  ("ship vega 1 ice for 1 ore", "no: all of your ships are away"),
  ("standing cancel 1", "no: no instruction has that number"),
  ("standing accept any for any", "ok, "),
  ("standing cancel 1", "ok, "),
  ("route achernar 5 ice for 5 ore", "no: that's your own star"),
  ("route cancel 1", "no: no route has that number"),
  ("route vega 1 ice for 9 grain", "ok, "),
  ("route cancel 1", "ok, "),
]
  + List.filled(20, ("standing decline from vega", "ok, "))
  + [("standing decline", "no: you have too many instructions")]
  + List.filled(10, ("route any 1 ice for 9 ore", "ok, "))
  + [("route any 1 ice for 9 ore", "no: you have too many routes")]

pub const farewell: Exchange = ("quit", "bye")

// Returns a request's case with no arguments, such as "query observe".
pub fn kind_of(request: protocol.Request) -> Text {
  "{request}".split_in(ascii_set(":()")).filter(word => word != "").first_items(2).join(" ")
}

expect kind_of(:query(:observe(:vega))) == "query observe"

test "Ann's lines have every kind of request" (request: protocol.Request) {
  expect (looks + deeds + [farewell]).any(((line, reply)) => {
    typed = protocol.parse(line) catch _ { return false }
    kind_of(typed) == kind_of(request) and reply is "ok, " | "bye"
  })
}

test "Ann's lines meet every kind of refusal" (refusal: Refusal) {
  expect deeds.any(
    ((_, reply)) => "no: {refusal}".contains(reply) or match refusal {
      :foreign_invention(_) => reply.contains("is only invented at")
      :cannot_pay(_) => reply.starts_with("no: you don't have")
      else => false
    }
  )
}
