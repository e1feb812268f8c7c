// The claims of `save` are proved for the closures that this project passes it. This one stands for
// any other, since it can give any answers at all, and fail at any write.

import ./unitofwork { Session, Value }

pub data Stopped {}

pub fn save_with_answers(session: Session, answers: [Value?]) -> Session {
  var performed = 0
  session.save(_ => {
    if performed >= answers.size { fail Stopped {} }
    performed += 1
    answers[performed - 1]
  })
}
