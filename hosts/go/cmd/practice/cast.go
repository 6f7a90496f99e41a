package main

import (
	"fmt"

	"chatroom"
)

const title = "this run"

var wordings = [...][]string{
	chatroom.Chatter: {
		"hi all", "got my tea, let's go", "still thinking about {topic}", "my cat is watching too",
		"{topic} is going in my diary", "I should be doing laundry", "the music here is so good",
		"telling my sister about {topic}", "back, had to feed the fish", "{topic}, huh",
	},
	chatroom.Cheer: {
		"LET'S GOOO", "{topic}!!!", "clip it!", "no WAY", "so good", "GG", "I love {topic}", "WOOO",
	},
	chatroom.Catchphrase: {"{phrase}", "{phrase}!!", "{phrase} {phrase}", "say it with me: {phrase}"},
	chatroom.Question: {
		"wait, what happened?", "can someone explain {topic}?", "what's the deal with {topic}?",
		"did I miss something?", "is {topic} always like this?",
	},
	chatroom.Answer: {
		"@{name} the pinned note covers {topic}", "@{name} rewind a minute, you'll see",
		"@{name} it's part of the route", "@{name} long story, but it's all going to plan",
	},
	chatroom.Thanks: {"thanks @{name}!", "@{name} oh, got it", "@{name} you're a star"},
	chatroom.Jab: {
		"{topic} is a snooze", "my goldfish could do better than {topic}", "only turnips enjoy {topic}",
		"{topic}? amateur hour", "@{name} nobody asked", "@{name} are you new or something",
		"@{name} give your keyboard a rest",
	},
	chatroom.Retort: {
		"@{name} says the turnip", "@{name} wrong, as usual", "@{name} oh, put a sock in it",
		"@{name} who made you the expert", "@{name} nobody's making you stay", "@{name} what a soggy take",
	},
	chatroom.Calming: {
		"@{name} easy, it's only a game", "@{name} let it go, friend", "@{name} deep breath, have a biscuit",
	},
	chatroom.Complaint: {
		"mods, really?", "what was that for??", "can't say anything in here", "mod's on a power trip",
		"@{name} right? so unfair",
	},
}

func templates() (all []chatroom.Template) {
	for tone, texts := range wordings {
		for _, text := range texts {
			all = append(all, chatroom.Template{Tone: chatroom.Tone(tone), Text: text})
		}
	}
	return all
}

var (
	regular = chatroom.Temperament{Chattiness: 0.7, Excitability: 0.5, Curiosity: 0.3, Helpfulness: 0.5, Temper: 0.3, Patience: 0.7, Mimicry: 0.5}
	fan     = chatroom.Temperament{Chattiness: 0.6, Excitability: 1, Curiosity: 0.3, Helpfulness: 0.2, Temper: 0.5, Patience: 0.4, Mimicry: 1}
	newbie  = chatroom.Temperament{Chattiness: 0.3, Excitability: 0.5, Curiosity: 1, Helpfulness: 0.1, Temper: 0.1, Patience: 0.15, Mimicry: 0.6}
	helper  = chatroom.Temperament{Chattiness: 0.5, Excitability: 0.3, Curiosity: 0.1, Helpfulness: 1, Temper: 0.1, Patience: 0.8, Mimicry: 0.2}
	grump   = chatroom.Temperament{Chattiness: 0.7, Excitability: 0.2, Curiosity: 0.1, Temper: 1, Patience: 0.5, Mimicry: 0.1}
	lurker  = chatroom.Temperament{Chattiness: 0.1, Excitability: 0.3, Curiosity: 0.2, Helpfulness: 0.2, Temper: 0.1, Patience: 0.05, Mimicry: 0.3}

	audience = []chatroom.Temperament{regular, fan, newbie, grump, helper, lurker, regular, fan}
	animals  = []string{"otter", "heron", "newt", "badger", "dove", "mole", "lynx", "finch"}
)

// viewer invents the nth member of the audience. The badgers are the grumps.
func viewer(n int) (string, chatroom.Temperament) {
	return fmt.Sprint(animals[n%len(animals)], n), audience[n%len(audience)]
}

// The stream repeats after this many ticks.
const streamLength = 300

var events = map[int]chatroom.Event{
	15:  {Kind: chatroom.Highlight, Topic: "the ladder jump", Strength: 0.9, Catchphrase: "soup time"},
	70:  {Kind: chatroom.Mystery, Topic: "the locked door", Strength: 0.7},
	120: {Kind: chatroom.Controversy, Topic: "the easy mode switch", Strength: 1},
	210: {Kind: chatroom.Blunder, Topic: "the lava bath", Strength: 0.8, Catchphrase: "floor is spicy"},
}
