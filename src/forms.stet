// The verbs, and the forms that a line can take.
part of commands

// These take a turn.
table Verb | words: Str {
  go       | "go walk enter run"
  pick_up  | "take grab pick hold borrow"
  put_down | "drop set"
  put      | "put"
  give     | "give lend hand pass"
  stir     | "stir jog"
  blow     | "blow"
  peer     | "peer peek"
  propose  | "propose"
  show     | "show"
  point    | "point"
  marry    | "marry"
  call     | "call invite"
  fetch    | "fetch bring"
  get      | "get"
  ask      | "ask"
  send     | "send shoo push"
  tell     | "tell"
  explain  | "explain apologise apologize"
  jilt     | "jilt"
  wait     | "wait z"
}

// These take none, unless they're for looking at the pan.
table FreeVerb | words: Str {
  look         | "look l examine x watch inventory i"
  talk         | "talk"
  who          | "who score"
  hint         | "hint"
  undo         | "undo"
  help         | "help h"
  quit         | "quit q exit"
}

type Form =
  | rumour            // tell Pym that Tibbs is marrying him
  | invitation(Verb)  // ask Robin to marry me, or tell Robin to come look in the pan
  | request_for_news  // ask Pym for news
  | call_out          // call out to Pym, where it isn't Pym who's to go out
  | action(Verb)      // give the lamp to Pym
  | free(FreeVerb)    // look at Pym
  | place             // to the parlour

// The first form that matches wins.
fn form_of(words: [Str]) -> Form {
  match words {
    ["tell", ..] if words.any(is_rumour_word) => :rumour
    ["ask" | "tell", ..] if words.has("marry") => :invitation(:marry)
    ["ask" | "tell", ..] if words.any(is_invitation) => :invitation(:show)
    ["ask" | "talk", ..] if words.has("news") => :request_for_news
    ["call", "out", "to" | "for", ..] => :call_out
    else => forms_by_verb.get(words[0]) else :place
  }
}

const forms_by_verb: Map<Text, Form> = list_verbs()

fn list_verbs() -> Map<Text, Form> {
  var forms = Map<Text, Form>()
  for verb in Verb.all {
    for word in verb.words.words() { forms[word] = :action(verb) }
  }

  for verb in FreeVerb.all {
    for word in verb.words.words() { forms[word] = :free(verb) }
  }

  forms
}

// Two forms have words of their own, which can stand anywhere in the line.
fn meaning_in(form: Form, word: Str) -> Word? {
  match form {
    :request_for_news if word == "news" => :main_verb
    :invitation(_) if is_invitation(word) => :main_verb
    // To "come look" is only to look. Nobody is asked to go anywhere, so these aren't directions.
    :invitation(_) if word is "come" | "go" => :helping_verb
    else => meaning_of(word)
  }
}

fn is_invitation(word: Str) -> Bool { word is "marry" | "look" | "peer" }
