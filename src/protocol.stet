// Parses a line into a request. README.md lists the commands.
import time
import ./edits { Edit }
import ./headline { HeadlineText, OutletName }
import ./rejection { Rejection }
import ./story { StoryId }

pub data Push { published: Moment, outlet: OutletName, text: HeadlineText }

pub type Request =
  | login(token: Text)
  | push(Push)
  | stories(skip: Size)
  | story(id: StoryId, skip: Size)
  | editing(Edit)

pub fn parse(line: [u8]) -> Request {
  claim if succeeds {
    if result is :push(push) { is_push_of(line, push.outlet, push.text) }
  }

  (command, arguments) = line.cut(' ')
  match command.utf8() else fail Rejection.unknown {
    "LOGIN" => :login(required(arguments))
    "PUSH" => :push(parse_push(required(arguments)))
    "STORIES" => match numbers(arguments)[..] {
      [] => :stories(0)
      [skip] => :stories(skip)
      else => fail Rejection.usage
    }
    "STORY" => match numbers(arguments)[..] {
      [id] if id >= 1 => :story(id, 0)
      [id, skip] if id >= 1 => :story(id, skip)
      else => fail Rejection.usage
    }
    "JOIN" => match numbers(arguments)[..] {
      [one, other] if one >= 1 and other >= 1 => :editing(:join(one, other))
      else => fail Rejection.usage
    }
    "SPLIT" => {
      (number, phrase) = required(arguments).trim().cut(' ')
      :editing(:split(story_number(number.bytes), phrase else fail Rejection.usage))
    }
    "DISMISS" => :editing(:dismiss(story_number(arguments)))
    "RESTORE" => :editing(:restore(story_number(arguments)))
    else => fail Rejection.unknown
  }
}

// After the command and the time, the line has just this outlet and this headline.
pub spec fn is_push_of(line: [u8], outlet: Str, text: Str) -> Bool {
  arguments = line.strip_prefix("PUSH ") else return false
  arguments == arguments.cut(' ').0 + " " + outlet + " | " + text
}

fn required(arguments: [u8]?) -> Str {
  (arguments else fail Rejection.usage).utf8() else fail Rejection.encoding
}

fn numbers(arguments: [u8]?) -> List<Size> {
  (arguments else return []).words().map(word => {
    Size.of(word.parse_digits(10) else fail Rejection.usage) else fail Rejection.usage
  })
}

fn story_number(arguments: [u8]?) -> StoryId {
  [number] = numbers(arguments) else fail Rejection.usage
  StoryId.of(number) else fail Rejection.usage
}

// Reads "TIME OUTLET | HEADLINE".
fn parse_push(arguments: Str) -> Push {
  // The outlet and the headline are the rest of the line, with nothing added, dropped or changed.
  claim if succeeds {
    arguments == arguments.cut(' ').0 + " " + result.outlet + " | " + result.text
  }

  (source, text) = arguments.cut_text(" | ")
  (published, outlet) = source.cut(' ')
  Push {
    text: HeadlineText.of(text else fail Rejection.usage) else fail Rejection.headline,
    outlet: OutletName.of(outlet else fail Rejection.usage) else fail Rejection.outlet,
    published: time.parse(published) else fail Rejection.time,
  }
}
