<?xml version="1.0" encoding="UTF-8"?>
<!DOCTYPE article PUBLIC "-//NLM//DTD JATS (Z39.96) Journal Publishing DTD v1.3 20210610//EN" "JATS-journalpublishing1-3.dtd">
<article xmlns:mml="http://www.w3.org/1998/Math/MathML" xmlns:xlink="http://www.w3.org/1999/xlink">
  <front>
    <article-meta>
      <title-group><article-title>Shear in corroded deep beams</article-title></title-group>
    </article-meta>
  </front>
  <body>
    <!-- Priya moved this paragraph up from section 3. -->
    <p>Corrosion weakens stirrups [<xref ref-type="bibr" rid="B2">1</xref>], as
      <xref ref-type="fig" rid="F2">Fig.&nbsp;1b</xref> shows for 50 mm<sup>2</sup> bars.</p>
    <p>Earlier tests [<xref ref-type="bibr" rid="B2">1</xref>, <xref ref-type="bibr" rid="B1">2</xref>, <xref ref-type="bibr" rid="B3">3</xref>, <xref ref-type="bibr" rid="B4">4</xref>]
      used the rig in <xref ref-type="fig" rid="F1">Fig.&nbsp;2</xref>, and one was repeated [3].</p>
    <p>The capacity is <xref ref-type="disp-formula" rid="E2">Eq. (1)</xref>, with the stress from
      <xref ref-type="disp-formula" rid="E1">Eq. (2)</xref>.</p>
    <disp-formula id="E2"><label>(1)</label><mml:math><mml:mi>V</mml:mi><mml:mo>=</mml:mo><mml:mi>vbd</mml:mi></mml:math></disp-formula>
    <disp-formula id="E1"><label>(2)</label><tex-math><![CDATA[v = 0.17 \sqrt{f_c}]]></tex-math></disp-formula>
    <fig id="F2"><label>Figure 1</label><caption><p>Pitted stirrups.</p></caption><graphic xlink:href="pits.tif"/></fig>
    <fig id="F1"><label>Figure 2</label><caption><p>The test rig.</p></caption><graphic xlink:href="rig.tif"/></fig>
  </body>
  <back>
    <ref-list>
      <title>References</title>
      <ref id="B2"><label>1.</label><mixed-citation>Lee J. Corroded stirrups. 2019. <pub-id pub-id-type="doi">10.5555/cs.19</pub-id></mixed-citation></ref>
      <ref id="B1"><label>2.</label><mixed-citation>Okafor C. Struts and ties. 2004.</mixed-citation></ref>
      <ref id="B3"><label>3.</label><mixed-citation>Novak P. Size effect in shear. 2011.</mixed-citation></ref>
      <ref id="B4"><label>4.</label><mixed-citation>Haddad R. Deep beam tests. 2015.</mixed-citation></ref>
      <ref id="B6"><label>5.</label><mixed-citation>Berg A. Timber joints. 1998.</mixed-citation></ref>
    </ref-list>
  </back>
</article>
