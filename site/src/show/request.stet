// What the house can ask of the conductor, and what he says to it.
import ../ringing/order { Order }
import ../ringing/peril

// When a request was accepted, or "That's all!" was called. Frame `asked_at` was in the gate, and
// the film was composed up to `last`.
pub data Timing { asked_at: Size, last: Size } where asked_at <= last

pub data Request { order: Order, timing: Timing }

// The orders that ringers love.
pub table Favorite | title: Str    | digits: Str {
  queens           | "Queens"      | "135246"
  kings            | "Kings"       | "531246"
  tittums          | "Tittums"     | "142536"
  back_rounds      | "Back Rounds" | "654321"
}

pub fn name_of(order: Order) -> Text {
  favorite = Favorite.all.first_where(favorite => favorite.digits == order.digits())
  favorite?.title else order.digits()
}

pub type Answer =
  | called_home
  | plain_scale
  | another_is_open(Order)
  | already_rung(frame: Int)
  | too_late
  | walled_off
  // This is the only answer that adds a request to the film.
  | accepted(Acceptance)
  // The request was open already, so he repeats what he said then.
  | accepted_again(Acceptance)

pub type Acceptance = already_composed(frame: Int) | on_his_way | for_the_ending

pub fn Answer.is_accepted(self) -> Bool { self is :accepted(_) | :accepted_again(_) }

pub type CallAnswer = home_is_composed(frame: Int) | homeward(open_request: Order?)

// Something that the conductor has said. Its words depend on what has been rung since.
pub type Reply = not_an_order | to_request(Order, Answer) | to_call(CallAnswer)

pub fn Reply.words(self, rung: [Order]) -> Text {
  match self {
    :not_an_order => "Refused: give each of the bells 1 to 6 once, as in 135246."
    :to_request(order, answer) => answer.words(order, rung)
    :to_call(answer) => answer.words(rung)
  }
}

fn CallAnswer.words(self, rung: [Order]) -> Text {
  match self {
    :home_is_composed(frame) => "No need to hurry: home is already frame {frame}."
    :homeward(open_request) => {
      takes = if peril.is_rescued(rung) { "took" } else { "is taking" }
      through = open_request.map(order => " through {name_of(order)}") else ""
      "“That's all!” He {takes} the shortest way home{through}."
    }
  }
}

fn Answer.words(self, order: Order, rung: [Order]) -> Text {
  name = name_of(order)
  match self {
    :called_home => "Refused: “That's all!” has been called, so he takes no more requests."
    :plain_scale => "Refused: the plain scale is home. Try another order, such as 135246."
    :another_is_open(other) =>
      news_of(other, rung) else "Refused: another request is open. {name_of(other)} comes first."
    :already_rung(frame) => "Refused: {name} was already rung, in frame {frame}."
    :too_late => "Refused: it's too late for {name}, since home is already composed."
    :walled_off => "Refused: {name} is walled off. No way leads through it and on to home."
    :accepted(acceptance) | :accepted_again(acceptance) => acceptance.words(order, rung)
  }
}

fn Acceptance.words(self, order: Order, rung: [Order]) -> Text {
  name = name_of(order)
  match self {
    :already_composed(frame) => "Accepted: {name} is already composed, as frame {frame}."
    :on_his_way => news_of(order, rung) else "Accepted: he'll find a way to {name}."
    :for_the_ending => news_of(order, rung) else "Accepted: he's keeping {name} for the ending."
  }
}

// It's none until the request has been rung.
fn news_of(order: Order, rung: [Order]) -> Text? {
  "As promised, {name_of(order)} was rung in frame {try rung.find(order)}."
}
