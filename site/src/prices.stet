import ./art/goods { GoodPicture }
import ./rules/load { Good }

pub view PriceBoard() {
  <ul class="prices" aria-label="Prices">
    for good in Good.all {
      <li>
        <svg viewBox="-27 -58 54 60" aria-hidden="true"><GoodPicture good={good}/></svg>
        <span>"{good.singular} " <b>"{good.price} coins"</b></span>
      </li>
    }
  </ul>
}
