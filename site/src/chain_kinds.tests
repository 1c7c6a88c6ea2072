// Each kind of chain that the page plays, for tests of what has to hold however one starts.
import test_tabs { BrowserTab }
import ./game { Move }
import ./helpers { shape }
import ./session { Session }
import ./setup { open_game }

// The early storm comes with shells to spare, so the page asks before it starts.
pub table ChainKind | button: Str {
  study_drop        | "Drop it"
  replay            | "Replay Drop 1"
  early_storm       | "Wait for the storm"
  late_storm        | "Wait for the storm"
  failed_try        | "Drop it"
  last_try          | "Drop it"
  answer            | "Watch the answer"
  first_of_pair     | "Drop the first"
  failed_second     | "Drop the second"
  winning_second    | "Drop the second"
  losing_second     | "Drop the second"
  pair_answer       | "Watch the answer"
}

// `lively` is a shell that starts a chain, and `miss` is one that doesn't bring Pip hers. The
// defaults suit the first pool, which is the only one where the winning second drop wins.
pub fn ChainKind.moves_before(
  self,
  lively: Str = "5 medium oval",
  miss: Str = "9 light slit",
) -> List<Move> {
  (studied, missed) = (Move.drop(shape(lively)), Move.drop(shape(miss)))
  match self {
    :study_drop | :early_storm => []
    :replay => [studied]
    :late_storm => [studied] + List.filled(5, missed)
    :failed_try => [:call_shy_crab]
    :last_try => [:call_shy_crab, missed, missed]
    :answer => [:call_shy_crab, missed, missed, missed]
    :first_of_pair => [:wait_for_storm]
    :failed_second => [:wait_for_storm, missed]
    :winning_second => [:wait_for_storm, :drop(shape("3 medium slit"))]
    :losing_second => [Move.wait_for_storm] + List.filled(5, missed)
    :pair_answer => [Move.wait_for_storm] + List.filled(6, missed)
  }
}

// The tab's game has to have had the moves that come before this kind of chain.
pub fn start_chain(tab: BrowserTab, kind: ChainKind) {
  tab.click(kind.button)
  if kind == :early_storm { tab.click("End the study") }
}

// Opens the game, and leaves it playing this kind of chain. A drop is of 5 medium oval.
pub fn open_chain(kind: ChainKind, session: Session, browser: Str = "tab") -> BrowserTab {
  tab = open_game(session, browser: browser)
  start_chain(tab, kind)
  tab
}
