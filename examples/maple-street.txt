Market value $300,000.00
Assessed at $206,000.00, held down by the 3% assessment cap

Without the proposal
District and levy      Taxable  Mills        Tax
County             $180,000.00           $540.00
  General          $180,000.00      3    $540.00
Fire               $206,000.00           $309.00
  General          $206,000.00    1.5    $309.00
Schools            $206,000.00         $1,157.50
  Operating        $180,000.00      5    $900.00
  Bond             $206,000.00   1.25    $257.50
Total                                  $2,006.50
Levies under the 10-mill ceiling ask for 9.5 mills.

With the proposal
District and levy      Taxable  Mills        Tax
County             $180,000.00           $432.00
  General          $180,000.00    2.4    $432.00  reduced from 3 mills
Fire               $206,000.00           $247.20
  General          $206,000.00    1.2    $247.20  reduced from 1.5 mills
Schools            $206,000.00         $1,471.90
  Operating        $180,000.00      4    $720.00  reduced from 5 mills
  Bond             $206,000.00   1.25    $257.50
  Technology       $206,000.00    2.4    $494.40  reduced from 3 mills
Total                                  $2,151.10
Levies under the 10-mill ceiling ask for 12.5 mills.

Change by district
County   -$108.00
Fire      -$61.80
Schools  +$314.40
Total    +$144.60

The proposal would add $144.60 to this year's bill.
Its own tax is $494.40, but the ceiling reduces other levies to make room for it.
