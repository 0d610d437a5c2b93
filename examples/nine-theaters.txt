As of 2027-01-08

Licenses to offer, guaranteeing 52,500.00 in all
  1. Elm City Stage, guarantee 15,000.00
    New Haven, 2027-10-01 to 2027-10-31, world premiere
      exclusive in New Haven, from 0 days before to 30 days after
  2. Tanner Street Theatre, guarantee 14,000.00
    London, 2028-01-14 to 2028-02-19, national premiere
  3. Puget Theater, guarantee 12,000.00
    Seattle, 2028-02-04 to 2028-03-05, regional premiere
      exclusive in Seattle, from 30 days before to 30 days after
  4. North Star Ensemble, guarantee 6,000.00
    Minneapolis, 2027-11-05 to 2027-11-28
  5. Cream City Players, guarantee 4,000.00
    Milwaukee, 2027-12-03 to 2027-12-19
  6. Sheridan Road Studio, guarantee 1,500.00
    Evanston, 2028-04-07 to 2028-04-16

Holders to ask first
  Hudson Workshop, whose right in New York lasts through 2027-03-01, about Bowery Playhouse

Pending
  Bowery Playhouse, guarantee 25,000.00
    New York, 2028-03-03 to 2028-04-16
      exclusive in New York, from 90 days before to 90 days after
    Waits for Hudson Workshop. Its dates are held.

Turned down
  Lakefront Rep, guarantee 18,000.00
    Chicago, 2027-09-10 to 2027-10-17, world premiere
      exclusive in Chicago, Evanston, Milwaukee, from 60 days before to 90 days after
    Its world premiere in Chicago would destroy the world premiere in New Haven by Elm City Stage (offered).
    Its world premiere in Chicago can't be exclusive beside the run in Milwaukee by Cream City Players (offered).
    No dates would work on these terms.
    With a lesser billing, 280 days later:
      Chicago, 2028-06-16 to 2028-07-23
  Open Road Company, guarantee 7,500.00
    Boise, 2028-01-21 to 2028-01-23
    Portland, 2028-01-28 to 2028-02-06
    Its run in Boise would destroy the regional premiere in Seattle by Puget Theater (offered).
    Its run in Portland would destroy the regional premiere in Seattle by Puget Theater (offered).
    Nearest workable dates, 15 days later:
      Boise, 2028-02-05 to 2028-02-07
      Portland, 2028-02-12 to 2028-02-21

Counteroffers, guaranteeing 25,500.00 in all
  Lakefront Rep, guarantee 18,000.00
    Chicago, 2028-06-16 to 2028-07-23
      exclusive in Chicago, Evanston, Milwaukee, from 60 days before to 90 days after
    Send now: 280 days later, with a lesser billing.
  Open Road Company, guarantee 7,500.00
    Boise, 2028-02-05 to 2028-02-07
    Portland, 2028-02-12 to 2028-02-21
    Send now: 15 days later.
