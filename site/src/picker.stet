// The buttons that choose an animal.
import ./rules/gaits { Animal }
import ./state/scene

pub view Picker() {
  <div class="picker" role="group" aria-label="Who's in the snow?">
    for animal in Animal.all {
      <button class="plain" aria-pressed={scene.animal == animal} on.click={scene.choose(animal)}>
        <svg viewBox="0 0 64 48" aria-hidden="true"><path d={silhouette(animal)}/></svg>
        {animal.label}
      </button>
    }
  </div>
}

table silhouette(animal: Animal) -> Str {
  :person => person
  :dog    => dog
  :hare   => hare
  :horse  => horse
}

const person = """
  M33 1a2.2 2.2 0 1 0 .1 0zM33 4.5a5.5 5.5 0 1 0 .1 0z
  M29 15.5l-8 5.5-2 7 3.2 1 2-5.5 3.3-2-1 9.5-2.5 6-5.5 5.5 4.5 4.5 3-1-2.5-3 5-4
  2.5-5.5 4 4.5 1.5 9h8v-2.5l-4-1-1-8-4-6 .5-6.5 2.5 3 6.5 1 .7-3.3-5.2-1.2-5-7z
  """
const dog = """
  M5 9c-2 6 1 11 7 13-1.5 4-.5 7-1 10l-3 5v9h5v-2l-1.5-1 .5-5 6-5 1 5 3 8h5v-2l-2-1-2-7 1-5
  c4 1 8 3 12 2l-1 13h5v-2l-1.5-1 2-9 3 4 1.5 8h5v-2l-2-1-.5-7-2-5c2-3 2.5-7 3.5-11
  l7 .5c3 0 4.5-3 4.5-5l-6.5-2.5-2-3.5-4-1-2.5-6-3 7.5c-2 3-3 7-7 8.5H16c-5-1-8-4-11-9.5z
  """
const hare = """
  M44 18c-6-3-12-9-12-15 6 1 11 7 13.5 13-2-5-3.5-11-1.5-15.5 4 3.5 5.5 10 5 16.5
  4 1 8 5 8.5 8.5 0 2.5-4 4-8.5 4-.5 3-2 5.5-3.5 7l1 7 3.5 1V46h-6.5l-3-7.5-6 1-1.5 3
  5 1.5v2H19c-3-1-4.5-2.5-5.5-5a4.5 4.5 0 1 1-1-8.5c1-7 7-11.5 15-11.5 5 0 8 2 12 2z
  """
const horse = """
  M13 17c-6-1-8 5-8 10s-1 7-3 9c6 0 8-5 8-10l1.5-4c0 4 2 6 1.5 9l-2.5 4 .5 12h3.5l-1-3 .5-8 4.5-4
  .5 4 3 11h3.5l-1.5-3-2-8 1.5-6c4 1.5 9 1.5 13 1l.5 16H41l-1-3 1-12 6 3-1.5 6 2.5 2 2.5-9-5.5-6
  c2-3 2-8 4-13 2 2 4 2 6 4s6-.5 4.5-3.5L52 4.5 51.5.5 48.5 3.5C41 4 38 12 33 16c-6 2-13-2-20 1z
  """
