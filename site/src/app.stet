// A game of guessing who can see a basilisk, in a shop that's full of mirrors.
import ./play { Play }

view Page() {
  <main class="dark"><Play/></main>
}
