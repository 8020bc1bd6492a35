import ./almanac { seasons }
import ./film
import ./picture { Picture }

view Page() {
  <main><Picture frame={film.shoot(seasons[0], seasons[0].starter).frame(0)}/></main>
}
