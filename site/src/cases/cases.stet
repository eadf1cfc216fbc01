// The six cases, in the order that they befall the applicant.
import ../rules/layout { Layout }
import ./case { Case, Wording, meeting }

pub const cases: List<Case> = [shed, door, window, cat, tea, peace]

const plain: List<Layout> = [:left_slip, :middle_slip, :right_slip, :left_page, :right_page]
const mixed: List<Layout> = plain + [:high_trap, :low_trap]
const traps: List<Layout> = [:middle_slip, :right_slip, :left_page, :high_trap, :low_trap]

const shed = Case {
  name: "A shed",
  story: "You would like a shed. First you will need a permit to apply.",
  tip: "Stamp the green box on Form A, then wait until the green boxes of B and C slide over each other.",
  happy_ending: "You may have a shed. It must be begun by last Thursday.",
  sad_ending: "There will be no shed. The patch of grass has been told.",
  forms: [
    Wording {
      title: "Permit to Apply",
      needs: [],
      hours: 18,
      finding: "The applicant may now ask. Nothing in this permit suggests that anyone will answer.",
      small_print: "Not to be used as a shed.",
    },
    Wording {
      title: "License to Own a Hammer",
      needs: [0],
      hours: 14,
      finding: "The applicant may own a hammer. Hitting things with it is a matter for another department.",
      small_print: "Nails are licensed singly.",
    },
    Wording {
      title: "Neighbor’s Lack of Objection",
      needs: [0],
      hours: 14,
      finding: "The neighbor was consulted while asleep, and raised no objection.",
      small_print: "Void if the neighbor wakes.",
    },
    Wording {
      title: "Permit for a Shed",
      needs: [1, 2],
      hours: 24,
      finding: "One shed is approved, provided that it is no larger inside than out.",
      small_print: "Shed not included.",
    },
  ],
  meetings: [meeting(0, [0]), meeting(3, [1, 2]), meeting(5, [3])],
  layouts: plain,
  ink: 6,
  first_seed: 10,
}

const door = Case {
  name: "A door",
  story: "The shed was built exactly as approved. The approval did not mention a door.",
  tip: "Five forms, and ink for four presses. Watch a full turn of the clock to see where B, C and D meet.",
  happy_ending: "You may have a door. It opens inward on odd dates.",
  sad_ending: "The shed remains sealed. Your hammer is inside.",
  forms: [
    Wording {
      title: "Permit to Notice a Problem",
      needs: [],
      hours: 9,
      finding: "The applicant may notice one problem. Any others must be overlooked.",
      small_print: "Does not cover this office.",
    },
    Wording {
      title: "Permit to Go In",
      needs: [0],
      hours: 8,
      finding: "Going in is approved, from the outside only.",
      small_print: "One direction per permit.",
    },
    Wording {
      title: "Permit to Come Out Again",
      needs: [0],
      hours: 8,
      finding: "Coming out is approved, though the office wonders why the applicant went in.",
      small_print: "Apply before going in.",
    },
    Wording {
      title: "Hinge Character Reference",
      needs: [0],
      hours: 8,
      finding: "The hinge is known to the office, and is said to go back and forth on most matters.",
      small_print: "The hinge must sign.",
    },
    Wording {
      title: "Permit for a Door",
      needs: [1, 2, 3],
      hours: 24,
      finding: "One door is approved. It is not to be ajar, which needs a Permit for a Jar.",
      small_print: "Knocking is extra.",
    },
  ],
  meetings: [meeting(0, [0]), meeting(3, [1, 2, 3]), meeting(5, [4])],
  layouts: plain,
  ink: 4,
  first_seed: 7,
}

const window = Case {
  name: "A window",
  story: "It is dark in the shed. Daylight is the property of the council.",
  tip: "Start with A and B. A may not last, so catch its blue renewal box along with C’s green one.",
  happy_ending: "You may have a window. The view is of this office.",
  sad_ending: "The shed stays dark. Please do not get used to it, as that needs a permit.",
  forms: [
    Wording {
      title: "Proof of Having Eyes",
      needs: [],
      hours: 8,
      finding: "The applicant was seen to look at the form, which is accepted for the time being.",
      small_print: "Do not read this line.",
    },
    Wording {
      title: "Declaration of Darkness",
      needs: [],
      hours: 9,
      finding: "An inspector visited the shed and saw nothing, which confirms it.",
      small_print: "Complete in black ink.",
    },
    Wording {
      title: "Lease of Daylight",
      needs: [1],
      hours: 9,
      finding: "Daylight is leased to the applicant, and must be returned every evening.",
      small_print: "Clouds are not refunded.",
    },
    Wording {
      title: "Consent of the View",
      needs: [2],
      hours: 6,
      finding: "The view agrees to be looked at, but not in that way.",
      small_print: "The horizon may differ.",
    },
    Wording {
      title: "Permit for a Hole",
      needs: [2],
      hours: 6,
      finding: "A hole is approved. The applicant must keep what was in it for seven years.",
      small_print: "Attach a sample of the hole.",
    },
    Wording {
      title: "Permit for a Window",
      needs: [0, 3, 4],
      hours: 24,
      finding: "One window is approved, for looking out. Looking in has been referred to the police.",
      small_print: "Glass is a separate matter.",
    },
  ],
  meetings: [
    meeting(0, [0, 1]),
    meeting(5, [2], renew: [0]),
    meeting(10, [3, 4]),
    meeting(12, [5]),
  ],
  layouts: plain,
  ink: 5,
  first_seed: 8,
}

const cat = Case {
  name: "A cat",
  story: "A cat has moved into the shed without applying.",
  tip: "A renewal needs no prerequisites, so B can be kept alive long after A has expired.",
  happy_ending: "The cat may stay. It has moved next door.",
  sad_ending: "The cat has been ordered to leave. It is sitting on the order.",
  forms: [
    Wording {
      title: "Admission That There Is a Cat",
      needs: [],
      hours: 6,
      finding: "The office accepts that there is a cat, without having opened the shed to check.",
      small_print: "Valid until observed.",
    },
    Wording {
      title: "Proof That It Is Not a Dog",
      needs: [0],
      hours: 8,
      finding: "A stick was thrown. The cat looked at the inspector until he fetched it.",
      small_print: "Must be renewed often.",
    },
    Wording {
      title: "The Cat’s Own Consent",
      needs: [0],
      hours: 9,
      finding: "The cat pushed this form off the table, which the office takes as a signature.",
      small_print: "Press firmly with paw.",
    },
    Wording {
      title: "Permit to Have Arrived",
      needs: [2],
      hours: 9,
      finding: "The cat may arrive last March, and not before.",
      small_print: "Submit before the event.",
    },
    Wording {
      title: "Waiver from the Mice",
      needs: [3],
      hours: 6,
      finding: "All nine mice have been consulted. All six agree. Both have signed.",
      small_print: "List mice at time of writing.",
    },
    Wording {
      title: "License to Nap",
      needs: [3],
      hours: 6,
      finding: "Napping is licensed for twenty hours a day, in line with office practice.",
      small_print: "Sunbeam: see Daylight.",
    },
    Wording {
      title: "Permit for a Cat",
      needs: [1, 4, 5],
      hours: 24,
      finding: "One cat is approved. Each further life needs a new application.",
      small_print: "The cat is not bound by this.",
    },
  ],
  meetings: [
    meeting(0, [0]),
    meeting(3, [1, 2]),
    meeting(8, [3], renew: [1]),
    meeting(13, [4, 5]),
    meeting(15, [6]),
  ],
  layouts: mixed,
  ink: 6,
  first_seed: 7,
}

const tea = Case {
  name: "A cup of tea",
  story: "After all that, you would like a cup of tea in the shed.",
  tip: "Twice in each turn of the clock, three useful boxes meet. Mind the wide red ones.",
  happy_ending: "You may have the tea. It went cold on Tuesday.",
  sad_ending: "No tea. You may look at the mug.",
  forms: [
    Wording {
      title: "Permit to Be Thirsty",
      needs: [],
      hours: 8,
      finding: "Thirst is authorized. Any earlier thirst will be billed.",
      small_print: "Do not lick this form.",
    },
    Wording {
      title: "Proof That Water Is Wet",
      needs: [],
      hours: 8,
      finding: "The sample ruined the form that it came with, which the office finds persuasive.",
      small_print: "Keep dry.",
    },
    Wording {
      title: "Registration of a Mug",
      needs: [],
      hours: 7,
      finding: "The mug is registered. Its claim about the World’s Best Gardener is under investigation.",
      small_print: "State side of handle.",
    },
    Wording {
      title: "Permit to Boil",
      needs: [0, 1],
      hours: 6,
      finding: "The pot may boil. An officer will attend to watch it.",
      small_print: "Steam must be declared.",
    },
    Wording {
      title: "Visa for Foreign Leaves",
      needs: [0],
      hours: 6,
      finding: "The leaves may stay for four minutes, and may not seek work.",
      small_print: "One form for each leaf.",
    },
    Wording {
      title: "Ruling on Milk First",
      needs: [3, 4],
      hours: 6,
      finding: "The tribunal was split, and two of its members no longer speak. Both ways are now wrong.",
      small_print: "Do not reopen this.",
    },
    Wording {
      title: "Permit for a Cup of Tea",
      needs: [2, 5],
      hours: 24,
      finding: "One cup of tea is approved. A biscuit would count as an extension to the shed.",
      small_print: "Stir clockwise only.",
    },
  ],
  meetings: [
    meeting(0, [0, 1, 2]),
    meeting(5, [3, 4], renew: [2]),
    meeting(7, [5]),
    meeting(9, [6]),
  ],
  layouts: mixed,
  ink: 6,
  first_seed: 6,
}

const peace = Case {
  name: "Some peace",
  story: "You would like to stop applying for things. There is a form for that.",
  tip: "Everything you’ve learned, in triplicate. Keep B alive, or you won’t exist to collect the permit.",
  happy_ending: "You may stop applying. This permit must be applied for daily.",
  sad_ending: "You must go on applying. The office looks forward to it.",
  forms: [
    Wording {
      title: "Notice of Having Had Enough",
      needs: [],
      hours: 7,
      finding: "The office has measured what the applicant has had, and agrees that it is nearly enough.",
      small_print: "Sigh in the space provided.",
    },
    Wording {
      title: "Proof That You Still Exist",
      needs: [],
      hours: 8,
      finding: "The applicant was found in the waiting room, and moved when dusted.",
      small_print: "Thinking is not sufficient.",
    },
    Wording {
      title: "Receipt for All Receipts",
      needs: [0],
      hours: 8,
      finding: "This receipt lists every receipt that does not list itself. The auditor has gone to lie down.",
      small_print: "Ask for a receipt.",
    },
    Wording {
      title: "Apology to the Filing Cabinet",
      needs: [0],
      hours: 8,
      finding: "The cabinet accepts the apology, and has filed it under G, for Grudges.",
      small_print: "Mean it.",
    },
    Wording {
      title: "Permit to Return the Stamp",
      needs: [2],
      hours: 5,
      finding: "The stamp may be returned, once its return has been stamped.",
      small_print: "Stamp after returning.",
    },
    Wording {
      title: "Certificate of Nothing Further",
      needs: [3],
      hours: 5,
      finding: "There is nothing further. See overleaf.",
      small_print: "Continued on next sheet.",
    },
    Wording {
      title: "Release from the Queue",
      needs: [2, 3],
      hours: 5,
      finding: "The applicant may leave the queue, by way of the queue for leaving.",
      small_print: "Take a number.",
    },
    Wording {
      title: "Permit to Stop Applying",
      needs: [1, 4, 5, 6],
      hours: 24,
      finding: "The applicant may stop. The office had assumed that this was a hobby.",
      small_print: "We will miss you (Form 9).",
    },
  ],
  meetings: [
    meeting(0, [0, 1]),
    meeting(4, [2, 3], renew: [1]),
    meeting(9, [4, 5, 6]),
    meeting(11, [7]),
  ],
  layouts: traps,
  ink: 6,
  first_seed: 8,
}
