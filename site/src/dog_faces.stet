// Portraits of the dogs. Each wears a collar in the color of its leash.
import ../../share/dogs { Dog, Pair }

// A portrait to put beside the dog's name.
pub view Portrait(dog: Dog) {
  <svg class="portrait" viewBox="0 0 64 64" aria-hidden="true"><Face dog={dog}/></svg>
}

pub view PairPortrait(pair: Pair) {
  <span class="pair-portrait"><Portrait dog={pair.first}/><Portrait dog={pair.second}/></span>
}

// All six, sitting on the grass.
pub view Pack(lineup: [Dog] = Dog.all) {
  <div class="pack">
    for dog in lineup { <Portrait dog={dog}/> }
  </div>
}

// A face for a larger drawing. It's 64 units square.
pub view Face(dog: Dog) {
  <g class="face dog-{dog.name}">
    <path class="collar" d="M19 50Q32 61 45 50"/>
    match dog {
      :alfie => <Beagle/>
      :biscuit => <Corgi/>
      :clover => <Poodle/>
      :dot => <Dalmatian/>
      :echo => <Husky/>
      :fig => <Dachshund/>
    }
    <g stroke="none">
      for x in [24.5, 39.5] key "{x}" {
        <circle cx={x} cy="31" r="2.7" fill="#231a15"/>
        <circle cx={x + 0.9} cy="30" r="0.9" fill="#fff"/>
      }
      <path fill="#ef7d8a" d="M29 45h6v4a3 3 0 0 1-6 0z"/>
      <path fill="#231a15" d="M27.5 38q4.5-3 9 0q-1 4-4.5 4.5q-3.5-.5-4.5-4.5z"/>
    </g>
    <path fill="none" stroke="#231a15" d="M26 44q4 3 6-1.5q2 4.5 6 1.5"/>
  </g>
}

view Head(fur: Literal) { <ellipse cx="32" cy="34" rx="19" ry="19.5" fill={fur}/> }

// A white stripe down the forehead, which widens into the muzzle.
view Blaze() {
  <path fill="#fffaf0" stroke="none" d="M30 16h4l2 18q9 5 7 12q-3 7-11 7t-11-7q-2-7 7-12z"/>
}

view Beagle() {
  <Head fur="#cf8f4e"/>
  <Blaze/>
  <path
    fill="#7b4522"
    d="M21 17Q6 14 4 37q1 11 9 9q7-5 8-29zM43 17q15-3 17 20q-1 11-9 9q-7-5-8-29z"
  />
}

view Corgi() {
  <path fill="#eda04b" d="M14 29Q5 14 10 3q13 3 19 14zM50 29q9-15 4-26q-13 3-19 14z"/>
  <path fill="#f8cdb9" stroke="none" d="M16 24q-5-8-3-15q7 3 10 9zM48 24q5-8 3-15q-7 3-10 9z"/>
  <Head fur="#eda04b"/>
  <Blaze/>
}

view Poodle() {
  <Head fur="#fbeedb"/>
  for (x, y) in [(10, 42), (54, 42), (10, 31), (54, 31), (22, 16), (42, 16), (32, 12)]
      key "{x} {y}" {
    <circle cx={x} cy={y} r="8.5" fill="#f1d9b5"/>
  }
}

view Dalmatian() {
  <Head fur="#fff"/>
  <ellipse cx="40" cy="30" rx="6" ry="7" fill="#b4b4bd" stroke="none"/>
  for (x, y) in [(27, 21), (35, 19), (20, 41), (44, 43), (31, 27)] key x {
    <circle cx={x} cy={y} r="1.7" fill="#2d2d33" stroke="none"/>
  }
  <path
    fill="#2d2d33"
    d="M23 16Q8 11 4 26q2 9 8 10q6-7 11-20zM41 16q15-5 19 10q-2 9-8 10q-6-7-11-20z"
  />
}

view Husky() {
  <path fill="#68778a" d="M14 28L14 3l16 13zM50 28V3L34 16z"/>
  <path fill="#e8edf2" stroke="none" d="M17 22V10l8 7zM47 22V10l-8 7z"/>
  <Head fur="#7f8fa3"/>
  <path
    fill="#f8fafc"
    stroke="none"
    d="M32 33q-3-12-10-10q-7 4-6 18q4 12 16 12t16-12q1-14-6-18q-7-2-10 10z"
  />
}

view Dachshund() {
  <Head fur="#755044"/>
  <g fill="#dca672" stroke="none">
    <ellipse cx="32" cy="43.5" rx="10.5" ry="9.5"/>
    <ellipse cx="25" cy="25" rx="2.6" ry="1.7"/>
    <ellipse cx="39" cy="25" rx="2.6" ry="1.7"/>
  </g>
  <path
    fill="#422b25"
    d="M22 16Q7 15 5 45q2 10 9 7q5-8 8-36zM42 16q15-1 17 29q-2 10-9 7q-5-8-8-36z"
  />
}
