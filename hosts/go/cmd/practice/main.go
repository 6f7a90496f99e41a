// Practice is a small app on the chatroom library. It plays a stream for you to moderate, and then
// shows each flare-up and your report card.
package main

import (
	"bufio"
	"errors"
	"flag"
	"fmt"
	"io"
	"os"
	"slices"
	"strconv"
	"strings"

	"chatroom"
)

const help = "commands: wait SECONDS (or just Enter), delete NUMBER, warn NAME, timeout NAME SECONDS, slow SECONDS, join"

type practice struct {
	chat     *chatroom.Chat
	out      io.Writer
	names    []string           // by ViewerID
	topics   []string           // by EventID
	messages []chatroom.Message // by MessageID
	now      int
	length   int
}

func main() {
	seed := flag.Uint64("seed", 1, "the same seed and commands give the same chat")
	viewers := flag.Int("viewers", 48, "the size of the audience")
	length := flag.Int("seconds", streamLength, "the length of the stream")
	flag.Parse()
	if err := run(*seed, *viewers, *length, os.Stdin, os.Stdout); err != nil {
		fmt.Fprintln(os.Stderr, err)
		os.Exit(1)
	}
}

// run takes commands until the stream ends. If they end first, it plays the rest unmoderated.
func run(seed uint64, viewers, length int, in io.Reader, out io.Writer) error {
	chat, err := chatroom.New(seed, title, templates())
	if err != nil {
		return err
	}
	defer chat.Close()
	p := &practice{chat: chat, out: out, length: length}
	for n := range viewers {
		name, temperament := viewer(n)
		if _, err := chat.Join(name, temperament); err != nil {
			return err
		}
		p.names = append(p.names, name)
	}

	fmt.Fprintln(out, help)
	commands := bufio.NewScanner(in)
	for p.now < length && commands.Scan() {
		if err := p.obey(strings.Fields(commands.Text())); errors.Is(err, chatroom.ErrStopped) {
			return err
		} else if err != nil {
			fmt.Fprintln(out, "!!", err)
		}
	}
	if err := errors.Join(commands.Err(), p.wait(length)); err != nil {
		return err
	}
	if err := chat.End(); err != nil {
		return err
	}
	return p.debrief()
}

func (p *practice) obey(words []string) error {
	if len(words) == 0 {
		return p.wait(3)
	}
	switch command, args := words[0], words[1:]; {
	case command == "wait" && len(args) == 1:
		return withNumber(args[0], p.wait)
	case command == "delete" && len(args) == 1:
		return withNumber(args[0], func(id int) error {
			return p.moderate(chatroom.Action{Kind: chatroom.Deletion, Message: chatroom.MessageID(id)})
		})
	case command == "warn" && len(args) == 1:
		return p.moderate(chatroom.Action{Kind: chatroom.Warning, Viewer: p.viewerNamed(args[0])})
	case command == "timeout" && len(args) == 2:
		return withNumber(args[1], func(ticks int) error {
			return p.moderate(chatroom.Action{Kind: chatroom.Timeout, Viewer: p.viewerNamed(args[0]), Ticks: ticks})
		})
	case command == "slow" && len(args) == 1:
		return withNumber(args[0], func(gap int) error {
			return p.moderate(chatroom.Action{Kind: chatroom.SlowMode, Ticks: gap})
		})
	case command == "join" && len(args) == 0:
		return p.join()
	}
	return errors.New(help)
}

// withNumber carries out a command if its argument is a whole number, which may begin with #.
func withNumber(arg string, command func(int) error) error {
	number, err := strconv.Atoi(strings.TrimPrefix(arg, "#"))
	if err != nil {
		return errors.New(help)
	}
	return command(number)
}

func (p *practice) moderate(action chatroom.Action) error {
	if err := p.chat.Apply(action); err != nil {
		return err
	}
	fmt.Fprintln(p.out, "**", p.describe(action))
	return nil
}

// join adds the next member of the cast, who catches up on the chat.
func (p *practice) join() error {
	name, temperament := viewer(len(p.names))
	if _, err := p.chat.CatchUp(name, temperament); err != nil {
		return err
	}
	p.names = append(p.names, name)
	fmt.Fprintf(p.out, "-- %s joined\n", name)
	return nil
}

// viewerNamed returns None for an unknown name, which the library refuses.
func (p *practice) viewerNamed(name string) chatroom.ViewerID {
	return chatroom.ViewerID(slices.Index(p.names, name))
}

func (p *practice) wait(ticks int) error {
	for range min(ticks, p.length-p.now) {
		if event, isDue := events[p.now%streamLength]; isDue {
			if _, err := p.chat.Announce(event); err != nil {
				return err
			}
			p.topics = append(p.topics, event.Topic)
			fmt.Fprintln(p.out, "== on stream:", event.Topic)
		}
		update, err := p.chat.Tick()
		if err != nil {
			return err
		}
		p.now = update.Tick
		p.messages = append(p.messages, update.Messages...)
		p.show(update)
	}
	return nil
}

func (p *practice) show(update chatroom.Update) {
	for _, message := range update.Messages {
		fmt.Fprintln(p.out, p.line(message))
	}
	for _, departure := range update.Departures {
		reason := "frustrated"
		if departure.Reason == chatroom.Bored {
			reason = "bored"
		}
		fmt.Fprintf(p.out, "-- %s left, %s\n", p.names[departure.Viewer], reason)
	}
	if update.Tick%60 == 0 {
		fmt.Fprintf(p.out, "-- %d watching: excitement %.2f, anger %.2f, boredom %.2f, frustration %.2f\n",
			update.Present, update.Excitement, update.Anger, update.Boredom, update.Frustration)
	}
}
