// Where the house asks for an order, and hears what the conductor says.
import ./projector
import ./show/request { Favorite }

pub view RequestDesk() {
  var typed = ""
  live is_shut = not projector.is_showing

  <div class="request-desk" role="group" aria-label="Requests">
    <form on.submit={if projector.ask(@typed) { @typed = "" }}>
      <input
        aria-label="Request an order"
        placeholder="Request an order"
        inputmode="numeric"
        autocomplete="off"
        disabled={@is_shut}
        value={edit @typed}
      />
      <button disabled={@is_shut}>"Ask"</button>
    </form>
    <div class="favorites">
      for favorite in Favorite.all {
        <button disabled={@is_shut} on.click={_ = projector.ask(favorite.digits)}>
          {favorite.title}
        </button>
      }
    </div>
    <p id="answer" role="status">
      {projector.answer else "The conductor takes requests during the film."}
    </p>
  </div>
}
