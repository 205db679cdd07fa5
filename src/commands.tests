fn read_at_start(line: Str) -> Command { parse(line, House.new()) }

test read_at_start {
  "go parlour"                          => :act(:go(:parlour))
  "  Scullery! "                        => :act(:go(:scullery))
  "go to Robin"                         => :act(:go(:parlour))
  "pick up the lantern"                 => :act(:pick_up(:tin))
  "drop"                                => :act(:put_down(:brass))
  "put the lamp down by the pan"        => :act(:put_down(:brass))
  "give Mr. Pym the lamp"               => :act(:give(:brass, :lodger))
  "lend it to the widow"                => :act(:give(:brass, :widow))
  "stir the milk"                       => :act(:stir)
  "look in the pan"                     => :act(:peer)
  "propose"                             => :act(:propose)
  "call robin"                          => :act(:ask(:sweetheart, :kitchen))
  "ask sweetheart to come to the stove" => :act(:ask(:sweetheart, :kitchen))
  "send goat to parlor"                 => :act(:ask(:goat, :parlour))
  "shoo pym"                            => :act(:ask(:lodger, :scullery))
  "shoo goat"                           => :act(:ask(:goat, :parlour))
  "explain to Mrs Tibbs"                => :act(:explain(:widow))
  "z"                                   => :act(:wait)
  "look"                                => :look
  "x goat"                              => :look_at(:goat)
  "talk to Mr Pym"                      => :talk_to(:lodger)
  "talk with tibbs by the pan"          => :talk_to(:widow)
  "ask robin for the news"              => :talk_to(:sweetheart)
  "talk"                                => :look
  "undo"                                => :undo
  "?"                                   => :help
  "exit"                                => :quit
  "Quit, please."                       => :quit
  "Please quit?"                        => :quit
  "who?"                                => :who
  "ask pym for news?"                   => :talk_to(:lodger)
  "please call robin"                   => :act(:ask(:sweetheart, :kitchen))
  "please undo"                         => :undo
  "undo?"                               => :undo
}

test "a line that makes no sense says why" {
  expect read_at_start(" ") fails :blank
  expect read_at_start("dance") fails :unknown_word("dance")
  expect read_at_start("take spoon") fails :unknown_word("spoon")
  expect read_at_start("robin kitchen") fails :no_verb
  expect read_at_start("please") fails :no_verb
  expect read_at_start("? wait") fails :unclear(none)
  expect read_at_start("call") fails :needs_person
  expect read_at_start("ask for news") fails :needs_person
  expect read_at_start("send pym for news") fails :unclear(none)
  expect read_at_start("go") fails :needs_room
  expect read_at_start("take") fails :needs_lamp
  expect read_at_start("call pym robin") fails :too_many_things
  expect read_at_start("take the pan") fails :pan_stays_put
  expect read_at_start("propose to robin") fails :absent(:sweetheart)
}

// Each line is wrong in two ways, and the comment gives the one that loses.
test "a line with two faults is refused for the one that's looked for first" {
  expect read_at_start("frolic. wait") fails :unclear(none)  // an unknown word
  expect read_at_start("call frolic pym robin") fails :unknown_word("frolic")  // two people
  expect read_at_start("call pym robin frolic") fails :too_many_things  // an unknown word
  expect read_at_start("call pym robin from the kitchen") fails :too_many_things  // a wrong room
  expect read_at_start("jilt robin from the kitchen") fails :unclear(none)  // jilting Robin
  expect read_at_start("call from the parlour") fails :unclear(none)  // no name
  expect read_at_start("jilt robin to") fails :cannot_jilt_robin  // being cut short
  expect read_at_start("quit frolic") fails :unknown_word("frolic")  // saying more than quit
}

test "a name that's said again keeps its preposition, and its place in the line" {
  expect read_at_start("give lamp to pym back pym") == :act(:give(:brass, :lodger))
  expect read_at_start("give pym back pym the lamp") == :act(:give(:brass, :lodger))
  expect read_at_start("call pym from the parlour, the parlour") == :act(:ask(:lodger, :kitchen))
}

test "the come of an invitation is no direction, but from can't pass it" {
  var house = House.new()
  house.move_person(:lodger, :kitchen)
  expect parse("ask pym from the kitchen to come look", house) == :act(:propose)
  expect parse("ask pym from come the kitchen to look", house) fails :unclear(some(:propose))
  expect parse("show pym come the pan", house) fails :unclear(some(:propose))
}

test "a bare take means the lamp within reach" {
  var house = House.new()
  house.move_person(:you, :scullery)
  expect parse("take", house) == :act(:pick_up(:tin))

  house.move_lamp(:brass, :held(:goat))
  house.move_lamp(:tin, :held(:widow))
  expect parse("take it from the widow", house) == :act(:pick_up(:tin))
}

test "every action's wording reads back as that action" (action: Action, house: House) {
  expect parse(wording(action).upper_ascii(), house) == :act(action)
}

test "what a newcomer types means what they'd expect" {
  var house = House.new()
  house.move_person(:sweetheart, :kitchen)
  expect parse("ask Robin to marry me", house) == :act(:propose)
  expect parse("tell Robin to look in the pan", house) == :act(:propose)
  expect parse("show Robin the heart", house) == :act(:propose)
  expect read_at_start("get Robin to the stove") == :act(:ask(:sweetheart, :kitchen))
  expect read_at_start("tell Pym to go to the scullery") == :act(:ask(:lodger, :scullery))
  expect read_at_start("leave the kitchen") fails :unknown_word("leave")

  house.move_lamp(:brass, :held(:lodger))
  expect parse("ask Pym for the lamp", house) == :act(:pick_up(:brass))
}

test "a word is called unknown only if it is, wherever it stands" {
  verbs = Verb.all.map(verb => verb.words) + FreeVerb.all.map(verb => verb.words)
  for word in verbs.flat_map(words => words.words().map(word => "{word}")) {
    for start in ["", "please", "robin", "help", "go", "tell pym to", "ask robin to marry me"] {
      _ = read_at_start("{start} {word}") catch confusion {
        expect confusion is not :unknown_word(_)
      }

      expect read_at_start("{start} frolic {word}") fails :unknown_word("frolic")
    }
  }
}

test "every verb for looking finds everyone, by each of their names" {
  verb = each(FreeVerb.look.words.words().list())
  (name, person) = each(
    ("me", Person.you),
    ("myself", Person.you),
    ("mr pym", Person.lodger),
    ("the lodger", Person.lodger),
    ("mrs tibbs", Person.widow),
    ("the widow", Person.widow),
    ("the goat", Person.goat),
    ("robin", Person.sweetheart),
    ("my sweetheart", Person.sweetheart),
  )
  rest = "{each("", "at")} {name}"
  expect read_at_start("{verb} {rest}") == :look_at(person)
  expect read_at_start("talk {rest}")
    == if person == :you { :look_at(:you) } else { :talk_to(person) }
}

test "a rumour can be worded in several ways" {
  (line, listener, who, partner) = each(
    ("tell pym that tibbs is marrying the goat", Person.lodger, Person.widow, Person.goat),
    ("Tell Mr. Pym Mrs. Tibbs is marrying Mr. Pym!", :lodger, :widow, :lodger),
    ("tell the lodger the widow is marrying him", :lodger, :widow, :lodger),
    ("tell the widow tibbs that I am marrying her", :widow, :you, :widow),
    ("tell tibbs I'm marrying my sweetheart", :widow, :you, :sweetheart),
    ("tell robin that pym is marrying me, please", :sweetheart, :lodger, :you),
    ("Please, tell pym that tibbs is marrying him?", :lodger, :widow, :lodger),
    ("tell mr pym mr pym is marrying robin", :lodger, :lodger, :sweetheart),
  )
  expect read_at_start(line) == :act(:murmur(News { who, partner }, listener))
}

test "a rumour that says more or less is refused" {
  expect read_at_start("tell pym that tibbs is not marrying him") fails :unknown_word("not")
  line = each(
    "tell pym that",
    "tell pym that tibbs is marrying",
    "tell pym that marrying him",
    "tell pym is marrying tibbs",
    "tell mr pym is marrying tibbs",
    "tell mr tibbs is marrying robin",
    "tell that tibbs is marrying pym",
    "tell pym tibbs marrying robin",
    "tell pym tibbs is robin",
    "tell pym that tibbs is marrying him in the parlour",
    "tell pym robin that tibbs is marrying him",
    "tell pym that tibbs is marrying robin, goat",
    "tell pym that tibbs is marrying the lamp",
    "tell pym that tibbs is marrying you",
    "tell pym that robin is marrying her",
    "tell robin that tibbs is marrying him",
    "tell pym that tibbs is to marry him",
    "ask pym that tibbs is marrying him",
    "explain to pym that I am marrying robin",
  )
  expect read_at_start(line) fails :unclear(none)
}
