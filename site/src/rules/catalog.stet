// The catalog. Every number is illustrative: the shapes are plausible for a mild northern farm with
// dry summers, but none was measured. A crop that stands until it's eaten, such as kale, is counted
// in the months when it's grazed.
import json { Json }
import ./calendar { Month, Stretch, WeekCount }
import ./curve { from_months }
import ./farm { Drainage }
import ./forage { Family, Forage, Percent, Years }

pub const forages: List<Forage> = Entry.all.map(entry => entry.build())

// Every forage feeds something in the week that it's first grazed.
claim every forage in forages { forage.sowing_year()[forage.first_grazing()] > 0 }

pub fn Entry.forage(self) -> read Forage { forages[Int(self)] }

fn Entry.build(self) -> Forage {
  Forage {
    entry: self,
    name: @title,
    family: @family,
    soils: soils(self),
    years: @years,
    rest_weeks: @rest,
    establishing: Stretch { first: @sown.middle_week(), length: @wait },
    first_year_percent: @first_year,
    full_growth: from_months(monthly_growth(self).map(kg => kg * 1000)),
    note: note(self),
  }
}

// The rest between grazings and the wait for the first one are both in weeks.
pub table Entry | title: Str | family: Family | years: Years | rest: Int? | sown: Month
    | wait: WeekCount | first_year: Percent {
  perennial_ryegrass | "Perennial ryegrass"   | :grass   | 8  | 3    | :august    | 10 | 90
  italian_ryegrass   | "Italian ryegrass"     | :grass   | 2  | 3    | :august    | 8  | 100
  hybrid_ryegrass    | "Hybrid ryegrass"      | :grass   | 4  | 3    | :august    | 9  | 95
  westerwolds        | "Westerwolds ryegrass" | :grass   | 1  | 3    | :march     | 8  | 100
  cocksfoot          | "Cocksfoot"            | :grass   | 10 | 4    | :april     | 12 | 70
  tall_fescue        | "Tall fescue"          | :grass   | 12 | 4    | :april     | 16 | 60
  meadow_fescue      | "Meadow fescue"        | :grass   | 8  | 4    | :april     | 13 | 70
  timothy            | "Timothy"              | :grass   | 8  | 5    | :april     | 14 | 65
  festulolium        | "Festulolium"          | :grass   | 4  | 3    | :august    | 9  | 90
  reed_canary        | "Reed canary grass"    | :grass   | 12 | 5    | :may       | 18 | 50
  prairie_brome      | "Prairie brome"        | :grass   | 4  | 5    | :april     | 10 | 80
  smooth_meadow      | "Smooth meadow grass"  | :grass   | 15 | 3    | :april     | 18 | 50
  white_clover       | "White clover"         | :legume  | 8  | 3    | :april     | 12 | 65
  red_clover         | "Red clover"           | :legume  | 3  | 5    | :april     | 12 | 75
  lucerne            | "Lucerne"              | :legume  | 6  | 6    | :april     | 16 | 55
  sainfoin           | "Sainfoin"             | :legume  | 5  | 6    | :april     | 18 | 45
  birdsfoot_trefoil  | "Bird’s-foot trefoil"  | :legume  | 5  | 5    | :april     | 16 | 50
  alsike_clover      | "Alsike clover"        | :legume  | 3  | 5    | :april     | 12 | 70
  crimson_clover     | "Crimson clover"       | :legume  | 1  | 4    | :august    | 10 | 100
  berseem_clover     | "Berseem clover"       | :legume  | 1  | 4    | :may       | 8  | 100
  winter_vetch       | "Winter vetch"         | :legume  | 1  | none | :september | 22 | 100
  chicory            | "Chicory"              | :herb    | 3  | 4    | :april     | 10 | 85
  plantain           | "Ribwort plantain"     | :herb    | 4  | 3    | :april     | 10 | 85
  ryegrass_clover    | "Ryegrass and clover"  | :mixture | 8  | 3    | :april     | 10 | 80
  herbal_ley         | "Herbal ley"           | :mixture | 4  | 5    | :april     | 12 | 75
  stubble_turnips    | "Stubble turnips"      | :crop    | 1  | none | :july      | 13 | 100
  summer_turnips     | "Summer turnips"       | :crop    | 1  | none | :may       | 9  | 100
  forage_rape        | "Forage rape"          | :crop    | 1  | 6    | :may       | 10 | 100
  kale               | "Kale"                 | :crop    | 1  | none | :may       | 24 | 100
  swedes             | "Swedes"               | :crop    | 1  | none | :may       | 28 | 100
  fodder_beet        | "Fodder beet"          | :crop    | 1  | none | :april     | 29 | 100
  forage_rye         | "Forage rye"           | :crop    | 1  | 4    | :september | 9  | 100
  forage_oats        | "Forage oats"          | :crop    | 1  | 4    | :august    | 7  | 100
  triticale          | "Winter triticale"     | :crop    | 1  | 4    | :september | 10 | 100
  pearl_millet       | "Pearl millet"         | :crop    | 1  | 4    | :june      | 6  | 100
  sudangrass         | "Sudangrass"           | :crop    | 1  | 5    | :june      | 7  | 100
}

// A saved plan names its forages by their entries, so check refuses a change that would lose one.
pub Entry is Json

// Kilograms of dry matter a hectare a day, from January to December.
table monthly_growth(entry: Entry) -> [Int; 12] {
  :perennial_ryegrass => [5, 7, 20, 52, 72, 60, 38, 32, 36, 26, 12, 6]
  :italian_ryegrass   => [9, 14, 34, 66, 78, 58, 34, 28, 36, 30, 16, 10]
  :hybrid_ryegrass    => [7, 10, 27, 60, 75, 58, 36, 30, 36, 28, 14, 8]
  :westerwolds        => [0, 0, 0, 0, 48, 70, 52, 42, 40, 26, 10, 0]
  :cocksfoot          => [4, 7, 22, 48, 62, 54, 46, 44, 38, 24, 10, 5]
  :tall_fescue        => [7, 9, 24, 50, 62, 54, 46, 45, 42, 30, 16, 9]
  :meadow_fescue      => [2, 4, 16, 44, 60, 52, 36, 32, 30, 20, 8, 3]
  :timothy            => [2, 4, 18, 42, 64, 58, 32, 24, 24, 16, 6, 2]
  :festulolium        => [7, 10, 26, 58, 72, 58, 42, 38, 38, 28, 14, 8]
  :reed_canary        => [0, 2, 14, 46, 66, 62, 52, 46, 32, 16, 4, 0]
  :prairie_brome      => [14, 17, 30, 50, 58, 48, 38, 36, 38, 32, 22, 15]
  :smooth_meadow      => [2, 4, 16, 38, 50, 40, 22, 18, 24, 18, 7, 3]
  :white_clover       => [0, 1, 6, 22, 42, 50, 46, 40, 30, 15, 4, 1]
  :red_clover         => [0, 2, 10, 36, 62, 68, 62, 54, 38, 18, 5, 0]
  :lucerne            => [0, 0, 10, 40, 68, 78, 76, 68, 44, 18, 3, 0]
  :sainfoin           => [0, 0, 10, 36, 60, 58, 50, 44, 28, 12, 2, 0]
  :birdsfoot_trefoil  => [0, 0, 5, 22, 42, 50, 50, 44, 28, 12, 2, 0]
  :alsike_clover      => [0, 0, 6, 26, 50, 56, 48, 40, 26, 12, 3, 0]
  :crimson_clover     => [6, 10, 30, 58, 52, 8, 0, 0, 0, 12, 12, 7]
  :berseem_clover     => [0, 0, 0, 0, 0, 20, 56, 62, 46, 22, 4, 0]
  :winter_vetch       => [0, 10, 44, 66, 36, 0, 0, 0, 0, 0, 0, 0]
  :chicory            => [0, 0, 8, 34, 62, 72, 72, 66, 44, 20, 4, 0]
  :plantain           => [5, 7, 20, 42, 56, 56, 52, 48, 40, 26, 12, 6]
  :ryegrass_clover    => [4, 6, 18, 48, 68, 62, 46, 40, 38, 25, 11, 5]
  :herbal_ley         => [4, 6, 18, 44, 64, 66, 60, 56, 44, 26, 11, 5]
  :stubble_turnips    => [46, 14, 0, 0, 0, 0, 0, 0, 0, 16, 52, 56]
  :summer_turnips     => [0, 0, 0, 0, 0, 0, 56, 84, 50, 0, 0, 0]
  :forage_rape        => [0, 0, 0, 0, 0, 0, 36, 62, 52, 32, 12, 0]
  :kale               => [70, 62, 22, 0, 0, 0, 0, 0, 0, 0, 58, 70]
  :swedes             => [76, 78, 62, 0, 0, 0, 0, 0, 0, 0, 10, 62]
  :fodder_beet        => [92, 92, 70, 0, 0, 0, 0, 0, 0, 0, 60, 90]
  :forage_rye         => [12, 22, 52, 60, 14, 0, 0, 0, 0, 0, 12, 11]
  :forage_oats        => [12, 12, 18, 10, 0, 0, 0, 0, 30, 44, 30, 16]
  :triticale          => [10, 16, 40, 64, 40, 0, 0, 0, 0, 0, 10, 10]
  :pearl_millet       => [0, 0, 0, 0, 0, 0, 70, 82, 44, 6, 0, 0]
  :sudangrass         => [0, 0, 0, 0, 0, 0, 76, 92, 52, 8, 0, 0]
}

table soils(entry: Entry) -> List<Drainage> {
  :perennial_ryegrass => [:moderate, :wet]
  :italian_ryegrass   => [:free, :moderate]
  :hybrid_ryegrass    => [:free, :moderate]
  :westerwolds        => [:free, :moderate]
  :cocksfoot          => [:free, :moderate]
  :tall_fescue        => [:free, :moderate, :wet]
  :meadow_fescue      => [:moderate, :wet]
  :timothy            => [:moderate, :wet]
  :festulolium        => [:free, :moderate, :wet]
  :reed_canary        => [:moderate, :wet]
  :prairie_brome      => [:free]
  :smooth_meadow      => [:free, :moderate]
  :white_clover       => [:free, :moderate, :wet]
  :red_clover         => [:free, :moderate]
  :lucerne            => [:free]
  :sainfoin           => [:free]
  :birdsfoot_trefoil  => [:free, :moderate, :wet]
  :alsike_clover      => [:moderate, :wet]
  :crimson_clover     => [:free, :moderate]
  :berseem_clover     => [:moderate, :wet]
  :winter_vetch       => [:free, :moderate]
  :chicory            => [:free, :moderate]
  :plantain           => [:free, :moderate]
  :ryegrass_clover    => [:free, :moderate, :wet]
  :herbal_ley         => [:free, :moderate]
  :stubble_turnips    => [:free, :moderate]
  :summer_turnips     => [:free, :moderate]
  :forage_rape        => [:free, :moderate]
  :kale               => [:free, :moderate]
  :swedes             => [:free, :moderate]
  :fodder_beet        => [:free]
  :forage_rye         => [:free, :moderate]
  :forage_oats        => [:free, :moderate, :wet]
  :triticale          => [:free, :moderate, :wet]
  :pearl_millet       => [:free]
  :sudangrass         => [:free, :moderate]
}

table note(entry: Entry) -> Str {
  :perennial_ryegrass => "The usual choice on good ground. It’s quick to recover, but it stalls in a dry summer."
  :italian_ryegrass   => "It starts earlier than most grasses, which suits lambing, and it’s spent in two years."
  :hybrid_ryegrass    => "It has much of Italian ryegrass’s early start, and lasts twice as long."
  :westerwolds        => "An annual ryegrass for a quick flush of leaf. It runs to seed unless it’s grazed often."
  :cocksfoot          => "Also called orchardgrass. Its deep roots keep it green on dry banks, but it turns coarse if left."
  :tall_fescue        => "It’s slow to start, and then puts up with both drought and standing water."
  :meadow_fescue      => "A hardy, palatable grass for damp meadows that get little fertilizer."
  :timothy            => "It shrugs off cold, wet winters, but has little to give in late summer."
  :festulolium        => "A cross of ryegrass and fescue, with the speed of one and some of the roots of the other."
  :reed_canary        => "It grows where little else will. It can be invasive, so ask locally before sowing."
  :prairie_brome      => "It keeps moving in a mild winter, but dies out on wet or trampled ground."
  :smooth_meadow      => "Also called Kentucky bluegrass. It makes a tight, lasting turf with a modest yield."
  :white_clover       => "It creeps into bare patches and stands close grazing. It’s late to start in spring."
  :red_clover         => "It finishes lambs well. Keep ewes off it for six weeks before and after mating."
  :lucerne            => "Also called alfalfa. Its taproot finds water all summer. It needs lime, and can cause bloat."
  :sainfoin           => "A legume for thin chalk and limestone that doesn’t cause bloat."
  :birdsfoot_trefoil  => "It copes with poor, acid soil and doesn’t cause bloat, but dislikes being grazed bare."
  :alsike_clover      => "A clover for ground that’s too wet or too acid for red clover."
  :crimson_clover     => "It’s sown in late summer for an early spring bite, and dies once it has flowered."
  :berseem_clover     => "A fast summer clover that regrows several times, until the first hard frost."
  :winter_vetch       => "It covers the soil through winter, and gives a high-protein feed in spring."
  :chicory            => "A taprooted herb that thrives in heat. It’s dormant in winter, and should be left alone then."
  :plantain           => "It has a longer season than chicory, and a lower summer peak."
  :ryegrass_clover    => "The standard sheep ley. The clover comes on just as the ryegrass slows down."
  :herbal_ley         => "A dozen grasses, legumes and herbs, so that something is growing in most weather."
  :stubble_turnips    => "Quick roots for early winter, which lose quality after hard frost."
  :summer_turnips     => "They’re ready about two months after sowing, just as the grass burns off."
  :forage_rape        => "A leafy brassica for finishing lambs. It regrows if the stems are left."
  :kale               => "A tall, frost-hardy crop to strip-graze through the dead of winter."
  :swedes             => "Also called rutabagas. They keep in the ground until March, but ewes need sound teeth."
  :fodder_beet        => "The heaviest winter crop, and the dearest to grow. Bring sheep onto it slowly."
  :forage_rye         => "It grows in colder soil than any grass, for ewes that lamb early."
  :forage_oats        => "Quick autumn leaf, even on heavy ground. A hard winter may kill it."
  :triticale          => "It’s a little later than forage rye, and stays leafy for longer."
  :pearl_millet       => "It loves heat and light soil, and stops as soon as the nights turn cold."
  :sudangrass         => "It makes great bulk in a hot summer. It’s poisonous when it’s short, wilted or frosted."
}
