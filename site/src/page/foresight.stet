// The "Look ahead" switch. Outlooks are worked out on other cores, while the street goes on.
import worker
import ../course { Course }
import ../lookahead { Lookahead, Question }
import ../outlook { Outlook }
import ../world { World }
import ./hands
import ./orders

// A drag changes the street at every cell, so it's given this long to settle.
const settling_time = 100ms

pub var is_on = false
pub var ahead: Lookahead? = none

// What the workers have been asked.
var asked: List<Question> = []

live is_hosing = hands.spraying_at() is not none

// It's none while it's being worked out.
pub live current = if @is_hosing { none } else { @ahead?.current() }

// Opening waits its turn among the strokes, since it's the point that later ones are compared with.
pub fn toggle() {
  (@is_on, @ahead) = (not @is_on, none)
  keep_asking([])
  if @is_on { orders.give(:look_ahead) }
}

pub fn open(world: World) {
  if @is_on { @ahead = Lookahead(world) }
}

pub fn choose(day: Int) {
  if edit @ahead is some(ahead) { ahead.choose(day) }
}

// Call this on each frame, once the world has changed.
pub fn follow(world: World) {
  if @ahead?.follows(world) == false and edit @ahead is some(behind) { behind.follow(world) }
  looking = @ahead else return
  questions = if @is_hosing { List<Question>() } else { looking.questions() }
  keep_asking(questions)
  for question in questions {
    if not work_out.running_for(question) {
      work_out(question, looking.course_for(question, world))
    }
  }
}

fn keep_asking(questions: List<Question>) {
  for question in @asked {
    if not questions.has(question) { work_out.stop_for(question) }
  }

  @asked = questions
}

// If a worker's script can't be loaded, the question is asked again after a while.
action work_out(question: Question, course: Course) {
  skip if running for question

  await sleep(settling_time)
  outlook = await worker.run(() => Outlook.of(course, question.day)) else return await sleep(2s)
  if edit @ahead is some(ahead) { ahead.learn(outlook) }
}
