// The players' messages to each other.
import icons { Icon }
import widgets/relative_time { RelativeTime }
import /src/talk

pub view Chatter(game_id: Text) {
  live messages = Server.talk.messages(game_id)

  <section class="card panel">
    <h2>"Chatter"</h2>
    <div class="messages" role="log" aria-label="Messages">
      if @messages is some(said) {
        if said.is_empty() { <p class="muted">"Gloat, grumble or defend your word."</p> }
        <div class="thread">
          for message in said { <Message message={message}/> }
        </div>
      }
    </div>
    <form
      class="row"
      on.submit={
        await Server.talk.say(game_id, form)
        form.reset()
      }
    >
      <div>
        <input
          name="text"
          aria-label="Message"
          placeholder="Say something"
          required
          autocomplete="off"
        />
      </div>
      <button class="icon" aria-label="Send"><Icon name={icons.send_horizontal}/></button>
    </form>
  </section>
}

view Message(message: talk.MessageView) {
  <div class="message color-{message.color}">
    <small>
      <strong>{message.author}</strong>
      <span class="sent muted">
        if message.game_number is some(number) {
          <span class="from">"Game {number}"</span>
          " · "
        }
        <RelativeTime at={message.sent_at} is_past={true}/>
      </span>
    </small>
    <p>{message.text}</p>
  </div>
}
