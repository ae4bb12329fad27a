import ./views/sea { Sea }
import ./views/top_bar { TopBar }

view Page() {
  <main class="instrument dark">
    <TopBar/>
    <Sea/>
  </main>
}
