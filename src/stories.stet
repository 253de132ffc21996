// What Ada says about each memory.
import ./memories { Memory }

// `title` heads a story in her memoir. `hint` is all that the player knows of a moment until it
// surfaces, and it describes a name or a room. `thought` is what crosses her mind as it surfaces.
pub data Words { title: Str, hint: Str, thought: Str, story: Str = "" }

fn familiar(title: Str, hint: Str, thought: Str) -> Words { Words { title, hint, thought } }

pub fn words(memory: Memory) -> Words {
  match memory {
    :room_four => familiar(
      "Room Four",
      "Her classroom for thirty-four years.",
      "Tall windows, and dust turning in the light.",
    )
    :harbour => familiar(
      "The harbour",
      "Half the class came up from it each morning.",
      "Tar, rope, and forty masts.",
    )
    :cloakroom => familiar(
      "The cloakroom",
      "Thirty pegs, and always a puddle.",
      "Steam rising off a row of gabardines.",
    )
    :boiler => familiar(
      "The boiler room",
      "The one warm place in the school.",
      "Down six steps, into the red dark.",
    )
    :yard => familiar(
      "The yard",
      "Asphalt, with one stubborn strip of earth.",
      "A skipping rope, slapping and slapping.",
    )
    :hall =>
      familiar("The hall", "Prayers, dinners and a piano.", "Floor polish, and the F that stuck.")
    :tom => familiar(
      "Tom Trewin",
      "A fisherman's son, who hid behind his desk lid.",
      "Back row. All elbows.",
    )
    :ivy => familiar(
      "Ivy Pascoe",
      "The eldest of seven, and in charge of everyone.",
      "Hand up before I'd asked the question.",
    )
    :mei => familiar(
      "Mei Lau",
      "She came in the middle of a term, from far away.",
      "So quiet, and she missed nothing.",
    )
    :alfie => familiar(
      "Alfie Bray",
      "Usually to be found where he shouldn't be.",
      "What have you got in your pocket, Alfie?",
    )
    :ruth => familiar(
      "Ruth Odgers",
      "She wanted to know why, about everything.",
      "But why, Miss? But how do they know?",
    )
    :joseph => familiar(
      "Joseph Kitto",
      "He stammered, and so he seldom spoke.",
      "Take your time, Joseph. We'll wait.",
    )
    :mr_moss => familiar(
      "Mr Moss",
      "The caretaker, who claimed to dislike children.",
      "You heard his keys before you saw him.",
    )
    :arthur => familiar(
      "Arthur Vane",
      "He came on Thursdays to teach singing.",
      "Bicycle clips. He never took them off.",
    )
    :father => familiar(
      "Father",
      "A quarryman, with very little to say.",
      "His boots by the door, grey with dust.",
    )

    :register => Words {
      title: "The First Register",
      hint: "Her first morning, with white dust on her best skirt.",
      thought: "My hands were shaking so!",
      story: "I was twenty-one, and so frightened that I snapped the chalk on the P of my own name. Nobody laughed. Then I called the register, and thirty voices said Here, Miss, one after another, as if it were the most ordinary thing in the world that I should be there too.",
    }
    :oranges => Words {
      title: "Seven Pieces",
      hint: "A Christmas treat, and a girl who wouldn't eat hers.",
      thought: "She counted the segments twice.",
      story: "Each child had an orange at Christmas. Ivy peeled hers, counted it into seven shares for the little ones at home, and sat smelling her fingers all afternoon. The next year the governors sent six too many. I am afraid that I had never been good at ordering.",
    }
    :red_coat => Words {
      title: "The Red Coat",
      hint: "A soaking day, and a child with nothing to hang on her peg.",
      thought: "The sleeves came down past her hands.",
      story: "Mei arrived in November with no English and no coat. I hung my red one on her peg and told her, by mime, that it came with the peg. I walked home wet until April. Twenty years later a parcel came from a Dr Lau: a red coat, and a note. It comes with the peg.",
    }
    :reading => Words {
      title: "What Tom Could Read",
      hint: "A boy who hated books, and the names painted on boats.",
      thought: "He'd been reading all along!",
      story: "At ten, Tom could not read a line. Then Ivy told me that he knew every boat in the harbour by the marks on her bow. So I chalked up GIRL RONA, and PROVIDER, and OUR HOPE, and rubbed out all but one word. Hope, said Tom. Then, crossly: Is that all it is?",
    }
    :storm => Words {
      title: "The Night of the Lamps",
      hint: "The power failed, the boats were out, and nobody went home.",
      thought: "We put a lamp in every window.",
      story: "Eleven of my children had fathers at sea when the power failed. We bedded down on the coats, with a lamp in every seaward window, and I read aloud until I had no voice. Six boats steered home by the school. There had been seven. I have never finished that book.",
    }
    :snow_day => Words {
      title: "Toast",
      hint: "Deep snow, a black shovel, and a grump with a secret.",
      thought: "He made toast on the shovel!",
      story: "In the great snow only five got through, and the ink had frozen. Mr Moss said that children were forbidden in his boiler room, and held the door open. He made toast on the coal shovel. Alfie fell asleep against his arm, and he sat without moving for two hours.",
    }
    :beans => Words {
      title: "Ruth's Experiment",
      hint: "Something was planted upside down, on purpose.",
      thought: "Every one of them came up.",
      story: "I said that a bean always finds its way up, and Ruth asked how I knew. I had only read it. So we planted forty along the yard wall, upside down and sideways and one in a boot. All forty came up. It was the first thing I ever taught that I knew to be true.",
    }
    :solo => Words {
      title: "Joseph Sings",
      hint: "One clear note, from the last child anyone expected.",
      thought: "He didn't stumble once.",
      story: "It was Arthur who noticed that Joseph never stammered in the hymns. At the carol service he struck the fork on his knee, and the boy stood up alone and sang five verses like water running. His mother had never heard him reach the end of a sentence.",
    }
    :eclipse => Words {
      title: "Dark at Playtime",
      hint: "The whole school looked up, and someone stood at the railings.",
      thought: "The gulls all went to bed.",
      story: "We smoked our glass over a candle and stood in the yard while the sun was bitten away. I explained it all. When the light came back I saw Father at the railings in his work clothes, with his cap off. He had lost half a day's pay. He had not been looking at the sun.",
    }
    :waltz => Words {
      title: "A Thursday",
      hint: "The chairs were stacked, and somebody left the music on.",
      thought: "Once round the hall. Twice.",
      story: "After the carols Arthur put on a record, and we went twice round the hall among the stacked chairs. He had a post waiting in Canada, and he asked me. But I had thirty children halfway through fractions. I have been sorry and I have been glad, often on the same day.",
    }
    :last_bell => Words {
      title: "The Last Bell",
      hint: "She rang it one more time, and the yard wouldn't empty.",
      thought: "They had all come back.",
      story: "On my last day I rang the bell, and the yard filled up instead of emptying. Grey heads, prams, a doctor in a red coat. They lined up by year without being told. Tom handed me the old register, and I called it, and those who could not answer were answered for.",
    }
    :slate => Words {
      title: "The Smell of Chalk",
      hint: "Before any of the others, there was a first pupil.",
      thought: "Oh. Oh, of course. It was him.",
      story: "I was seven. Father brought a broken slate from the quarry, shut the kitchen door, and asked me to show him what I did at school. I put the chalk in his great cracked hand and steered it. A, D, A. What does it say? he asked. It says me, I said. I have been teaching ever since.",
    }
  }
}

test "every moment has a story, and nothing else does" {
  for memory in Memory.all {
    expect words(memory).story.is_empty() == (memory.kind != :moment)
  }
}
