import ./chambers
import ./shapes { Shape }
import ./thumbnail { Thumbnail }

view Page() {
  <main class="dark">
    <h1>"The Snowflake’s Recipe"</h1>
    for number in 1..=12 {
      <Thumbnail recipe={chambers.generate(number).secret} seed={Shape.star.seed(:ice)}/>
    }
  </main>
}
