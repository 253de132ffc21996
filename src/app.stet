// What the player is doing and pointing at. The rules are in game.stet.
import ./game { Game }
import ./keepsakes { Keepsake }
import ./routine { Hour, Place }

pub data App {
  game: Game,
  hour: Hour = :morning,
  in_hand: Keepsake = :chalk,
  was_refused: Bool = false,
}

pub fn App.place(self) -> Place { @game.weekday().place(@hour) }

pub fn App.move_hour(edit self, by: Int) {
  @hour = Hour.all[(Int(@hour) + by).floor_mod(Hour.all.size)]
  @was_refused = false
}

pub fn App.move_hand(edit self, by: Int) {
  basket = @game.basket()
  position = basket.find(@in_hand) else panic("nothing leaves the basket")
  @in_hand = basket[(position + by).floor_mod(basket.size)]
  @was_refused = false
}

// Leaves the keepsake that's in hand, or takes it back if it's already here.
pub fn App.leave_or_take_back(edit self) {
  if @game.plan.keepsake_at(@hour) == @in_hand { return @take_back() }
  @was_refused = not @game.leave(@hour, @in_hand)
}

pub fn App.take_back(edit self) {
  @game.take_back(@hour)
  @was_refused = false
}

pub fn App.begin_day(edit self) {
  _ = @game.live_day()
  (@hour, @was_refused) = (:morning, false)
}
