Market value $300,000.00
Assessed at $206,000.00, held down by the 3% assessment cap

At today's rates
District and levy      Taxable  Mills        Tax
County             $180,000.00           $540.00
  General          $180,000.00      3    $540.00
Fire               $206,000.00           $309.00
  General          $206,000.00    1.5    $309.00
Schools            $206,000.00         $1,157.50
  Operating        $180,000.00      5    $900.00
  Bond             $206,000.00   1.25    $257.50
Total                                  $2,006.50
Levies under the 10-mill ceiling ask for 9.5 mills.

If it fails
District and levy      Taxable  Mills        Tax
County             $180,000.00           $540.00
  General          $180,000.00      3    $540.00
Fire               $206,000.00           $309.00
  General          $206,000.00    1.5    $309.00
Schools            $206,000.00           $257.50
  Bond             $206,000.00   1.25    $257.50
Total                                  $1,106.50
Levies under the 10-mill ceiling ask for 4.5 mills.

If it passes
District and levy      Taxable  Mills        Tax
County             $180,000.00           $540.00
  General          $180,000.00      3    $540.00
Fire               $206,000.00           $309.00
  General          $206,000.00    1.5    $309.00
Schools            $206,000.00         $1,133.00
  Combined         $206,000.00    5.5  $1,133.00
Total                                  $1,982.00
Levies under the 10-mill ceiling ask for 10 mills.

Passing instead of failing, by district
County      $0.00
Fire        $0.00
Schools  +$875.50
Total    +$875.50

If it passes, you'd pay $24.50 less than at today's rates.
If it fails, you'd pay $900.00 less than at today's rates.
The exemption "Homestead" wouldn't cover the new levy.
