// What invented customers write in about.
import random { Rng }
import ../rules/ticket { Priority, Request, Topic }

const first_names = [
  "Amara", "Ben", "Chloe", "Dev", "Elif", "Finn", "Grace", "Hiro", "Ines", "Jonas", "Kofi", "Lena",
  "Mateo", "Noor", "Oscar", "Priya", "Rosa", "Sam", "Tariq", "Uma", "Viktor", "Wen", "Yara", "Zoe",
]

const last_names = [
  "Adeyemi", "Berg", "Costa", "Dubois", "Evans", "Fischer", "Gupta", "Haddad", "Ito", "Jensen",
  "Kowalski", "Lee", "Moreno", "Novak", "Okafor", "Park", "Quinn", "Rossi", "Singh", "Walsh",
]

fn subjects(topic: Topic) -> List<Text> {
  match topic {
    :account => [
      "Can't sign in on my new phone", "The reset email never comes", "Move my bike to a new owner",
      "I seem to have two accounts", "Please delete my ride history", "Add a second rider",
    ]
    :app => [
      "Update stuck at 40%",
      "Bike won't pair with the app",
      "Display is blank after updating",
      "Rides are missing from the map",
      "The app can't unlock my bike",
      "Assist level resets itself",
    ]
    :payments => [
      "I was charged twice",
      "Discount code was refused",
      "Card declined at checkout",
      "Need an invoice for my employer",
      "Installment is the wrong amount",
      "Paid, but got no order",
    ]
    :refunds => [
      "Where is my refund?", "Frame is too large, want to return it", "Refund went to an old card",
      "Cancel my order", "Only part of it was refunded", "The price fell a day after I paid",
    ]
    :deliveries => [
      "Tracking hasn't moved for days", "The box arrived crushed", "Delivered to the wrong house",
      "No charger in the box", "Change my delivery day", "Bike is held at customs",
    ]
    :repairs => [
      "Battery won't hold a charge", "Motor cuts out on hills", "Brakes squeal in the rain",
      "Rear light has stopped working", "Book a warranty service", "The belt keeps slipping",
    ]
  }
}

pub fn invent(edit rng: Rng, topic: Topic) -> Request {
  first_name = first_names[rng.below(first_names.size)]
  last_name = last_names[rng.below(last_names.size)]
  choices = subjects(topic)
  priority: Priority = match rng.below(100) {
    0..=14 => :urgent
    15..=44 => :high
    else => :normal
  }

  Request {
    customer: "{first_name} {last_name}",
    subject: choices[rng.below(choices.size)],
    topic,
    priority,
  }
}
